import ../../src/projects { Overview }

// Says whose turn it is, and stands out if it's this person's.
pub view Status(project: Overview) {
  live draft = project.progress.draft
  live is_writer = project.role is :writer

  match project.progress.stage {
    :approved => <span class="status success">"Approved"</span>
    :writing | :sent_back if @is_writer => <span class="status primary">
      "Your turn to write draft {@draft + 1}"
    </span>
    :writing | :sent_back => <span class="status">
      "{project.writer} is writing draft {@draft + 1}"
    </span>
    :reviewing if project.lead is none => <span class="status">"Waiting for a lead to join"</span>
    :reviewing if @is_writer => <span class="status">
      "{project.client} is reviewing draft {@draft}"
    </span>
    :reviewing => <span class="status primary">"Your team is reviewing draft {@draft}"</span>
  }
}
