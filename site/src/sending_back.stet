// The dialog in which the lead sends a draft back for its outstanding items.
import ../../src/follow_up { FollowUp }
import ../../src/projects { Overview }
import ../../src/reviews { Review }
import ../../src/send_backs
import ./decisions { deciding_on }
import ./ending_dialog { EndingDialog }
import ./followed_items { AnswerAndStatus, outstanding_in }
import ./round_list { ItemRow, Rows }
import ./unsaved_words

pub view SendBackDialog(project: Overview, follow_up: FollowUp, review: Review, on.close) {
  live summary = review.send_back_summary
  var chosen: List<Int> = []
  live decision = deciding_on(@summary)
  live unmet = outstanding_in(follow_up)
  live has_all = @chosen.size == @unmet.size

  fn choose(item: Int, is_chosen: Bool) {
    @chosen.retain(other => other != item)
    if is_chosen { @chosen.push(item) }
  }

  <EndingDialog
    label="Send this draft back"
    accept="Send back to {project.writer}"
    unsaved={unsaved_words.paragraphs(project.id, review)}
    is_ready={not @chosen.is_empty()}
    on.accept={await @decision.press(seen => await Server.send_backs.send(seen, @chosen.sorted()))}
    on.close={on.close()}
  >
    <hgroup>
      <h2 tabindex="-1" autofocus>"Send draft {@summary.draft} back?"</h2>
      <p>
        "{project.writer} gets just the items that you choose, as they were sent in round {follow_up.round}. This closes the draft for good."
      </p>
    </hgroup>
    <div class="row">
      <span class="muted">"{@chosen.size} of {@unmet.size} chosen"</span>
      <button
        type="button"
        class="small end"
        on.click={@chosen = if @has_all { [] } else { @unmet.map(item => item.paragraph) }}
      >
        if @has_all { "Choose none" } else { "Choose all" }
      </button>
    </div>
    <Rows>
      for item in @unmet {
        <ItemRow paragraph={item.paragraph} instruction={item.instruction} text={item.text}>
          <AnswerAndStatus item={item}/>
          <label>
            <input
              type="checkbox"
              checked={@chosen.has(item.paragraph)}
              on.change={choose(item.paragraph, checked)}
            />
            "Send back item {item.paragraph}"
          </label>
        </ItemRow>
      }
    </Rows>
    view cost() {
      <p>
        <b>"This uses no round, and costs nothing."</b>
        " {@summary.unsent_marks.with_noun("mark", "marks")} will go unsent, and the next draft starts unmarked."
      </p>
    }
  </EndingDialog>
}
