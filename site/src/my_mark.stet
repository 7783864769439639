// The buttons with which a reviewer marks one paragraph.
import unicode
import ../../src/ballot { Instruction, Verdict }
import ../../src/reviews { Place }
import ./decisions { deciding_on_mark, own_change }
import ./instructions { InstructionForm, verdict_title, VerdictIcon }
import ./unsaved_words

pub view MyMark(place: Place, mine: Instruction?, own_mark: own_change<Instruction?>) {
  var writing: Verdict? = none
  live decision = deciding_on_mark(mine, own_mark)
  live comment = Text(mine?.comment else "")

  fn save(mark: Instruction?) {
    // It will come back as the server saves it.
    own_mark.ask_for(mark.map(it => Instruction { ..it, comment: unicode.trim(it.comment) }))
    await @decision.press(seen => await Server.reviews.mark(place, seen, mark))
  }

  // A keep or a cut takes one press, unless it would replace a comment.
  fn choose(verdict: Verdict) {
    if verdict is :change or not @comment.is_empty() {
      @writing = verdict
    } else {
      await save(Instruction { verdict })
    }
  }

  if @writing is some(verdict) {
    <InstructionForm
      name={unsaved_words.mark_form(place)}
      verdict={verdict}
      comment={@comment}
      save_label="Save my mark"
      on.save={await save(value)}
      on.close={@writing = none}
    />
    return
  }

  <div class="row" style.--gap="0.25rem">
    <small class="muted wide-only" style.margin-inline-end="0.25rem">"Your mark"</small>
    <div class="segmented" role="group" aria-label="Your mark">
      for verdict in Verdict.all {
        <button
          class="small"
          aria-label="{verdict_title(verdict)} paragraph {place.paragraph}"
          aria-pressed={mine?.verdict == verdict}
          on.click={await choose(verdict)}
        >
          <VerdictIcon verdict={verdict}/>
          {verdict_title(verdict)}
        </button>
      }
    </div>
    if mine is some(mark) {
      <button
        class="ghost small"
        aria-label="Comment on paragraph {place.paragraph}"
        on.click={@writing = mark.verdict}
      >
        "Comment"
      </button>
      <button
        class="ghost small"
        aria-label="Unmark paragraph {place.paragraph}"
        on.click={await save(none)}
      >
        "Unmark"
      </button>
    }
  </div>
}
