// A project's main screen has its latest draft, or the one that's named in the address.
import icons { Icon }
import locale
import time
import ../../src/drafts { ShownDraft }
import ../../src/projects { Overview }
import ../../src/reviews { Review }
import ./copy_button { CopyButton }
import ./draft_panes { DraftPanes }
import ./project_layout { ProjectLayout }
import ./status { Status }

view DraftScreen(id: Text, draft: Int? = none) at "/projects/{id}" in ProjectLayout {
  live project = await Server.projects.get(id)
  live shown = await Server.drafts.get(id, draft)
  live fetched_review = await Server.reviews.get(id, draft)

  // These are two queries, so if a draft is posted between them, one's marks would be drawn beside
  // another's paragraphs. The writer is never given a review.
  live review = if @fetched_review?.draft == @shown?.number { @fetched_review } else { none }

  if @project.lead is none {
    <p class="alert warning">
      <span>
        "Nobody at {@project.client} has joined yet. "
        <a href="/projects/{id}/team">"Invite their lead"</a>
      </span>
    </p>
  }
  if @shown is some(shown) {
    <OpenedDraft key={draft else 0} project={@project} draft={shown} review={@review}/>
  } else {
    <NoDraft project={@project}/>
  }
}

// A newer draft waits to be asked for, or it could be marked or approved as the one that was read.
view OpenedDraft(project: Overview, draft: ShownDraft, review: Review?) {
  var opened = draft.number

  if draft.number == @opened {
    <DraftHeading project={project} draft={draft}/>
    <DraftPanes project={project} draft={draft} review={review}/>
  } else {
    <div class="empty">
      <Icon name={icons.pen_line}/>
      <h2>"{project.writer} has posted a new draft"</h2>
      <p role="status">"You were looking at draft {@opened}."</p>
      <button class="primary" on.click={@opened = draft.number}>"Read draft {draft.number}"</button>
    </div>
  }
}

view NoDraft(project: Overview) {
  <div class="empty">
    <Icon name={icons.pen_line}/>
    <h2>"There's no draft yet"</h2>
    if project.allowed.has(:post_draft) {
      <a class="button primary" href="/projects/{project.id}/write">"Write draft 1"</a>
    } else {
      <p>"It will appear here as soon as {project.writer} posts it."</p>
    }
  </div>
}

view DraftHeading(project: Overview, draft: ShownDraft) {
  live progress = project.progress

  <div class="row">
    <hgroup>
      <h2>"Draft {draft.number}"</h2>
      <p>"Posted by {project.writer} on {locale.moment_date(draft.posted_at)}"</p>
    </hgroup>
    <div class="row end" style.--gap="0.5rem 1rem">
      if draft.number == @progress.draft { <Status project={project}/> }
      if draft.is_open and draft.due is some(due) { <DueDate due={due}/> }
      if draft.number != @progress.draft {
        <a class="button" href="/projects/{project.id}">"Go to the latest draft"</a>
      } else if project.allowed.has(:post_draft) and @progress.stage is not :approved {
        <a class="button" class.primary={not draft.is_open} href="/projects/{project.id}/write">
          if draft.is_open { "Replace this draft" } else { "Write draft {draft.number + 1}" }
        </a>
      }
    </div>
  </div>
  if draft.approval is some(approval) {
    <div class="alert success approval">
      <b>"{approval.lead} approved this as the final copy on {locale.moment_date(approval.at)}."</b>
      <CopyButton label="Copy the text" text={draft.paragraphs.join("\n\n")}/>
    </div>
  }
  if not draft.note.is_blank() {
    <div class="alert">
      <p class="comment"><b>"Note from {project.writer}: "</b>{draft.note}</p>
    </div>
  }
}

view DueDate(due: time.Date) {
  var today = locale.local_date(Clock.now())

  if @today is some(today) and due < today {
    <span class="badge danger">"Feedback was due {locale.date(due)}"</span>
  } else {
    <span class="badge">"Feedback due {locale.date(due)}"</span>
  }
}
