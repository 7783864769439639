// The buttons with which a reviewer marks one paragraph.
import calls
import ../../src/ballot { Instruction, Verdict }
import ../../src/reviews { Place }
import ./instructions { InstructionForm, verdict_title, VerdictIcon }

pub view MyMark(place: Place, mine: Instruction?) {
  var writing: Verdict? = none
  live decision = calls.deciding_on(mine)
  live comment = Text(mine?.comment else "")

  // A keep or a cut takes one press, unless it would replace a comment.
  fn choose(verdict: Verdict) {
    if verdict is :change or not @comment.is_empty() {
      @writing = verdict
    } else {
      await Server.reviews.mark(place, @decision.seen, Instruction { verdict })
    }
  }

  if @writing is some(verdict) {
    <InstructionForm
      name="mark on draft {place.draft}, paragraph {place.paragraph}"
      verdict={verdict}
      comment={@comment}
      save_label="Save my mark"
      on.save={await Server.reviews.mark(place, @decision.seen, value)}
      on.close={@writing = none}
    />
    return
  }

  <div class="row" style.--gap="0.25rem">
    <small class="muted wide-only" style.margin-inline-end="0.25rem">"Your mark"</small>
    <div class="segmented" role="group" aria-label="Your mark">
      for verdict in Verdict.all {
        <button
          class="small"
          aria-label="{verdict_title(verdict)} paragraph {place.paragraph}"
          aria-pressed={mine?.verdict == verdict}
          on.click={await choose(verdict)}
        >
          <VerdictIcon verdict={verdict}/>
          {verdict_title(verdict)}
        </button>
      }
    </div>
    if mine is some(mark) {
      <button
        class="ghost small"
        aria-label="Comment on paragraph {place.paragraph}"
        on.click={@writing = mark.verdict}
      >
        "Comment"
      </button>
      <button
        class="ghost small"
        aria-label="Unmark paragraph {place.paragraph}"
        on.click={await Server.reviews.mark(place, @decision.seen, none)}
      >
        "Unmark"
      </button>
    }
  </div>
}
