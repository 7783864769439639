// Showing and writing an instruction, whether it's a reviewer's mark or the lead's own wording.
import calls
import icons { Icon }
import ../../src/ballot { Comment, Instruction, Verdict }

pub table verdict_title(verdict: Verdict) -> Str {
  :keep   => "Keep"
  :change => "Change"
  :cut    => "Cut"
}

pub view VerdictIcon(verdict: Verdict) {
  match verdict {
    :keep => <Icon name={icons.check}/>
    :change => <Icon name={icons.pencil}/>
    :cut => <Icon name={icons.scissors}/>
  }
}

pub view VerdictLabel(verdict: Verdict) {
  <b class="verdict verdict-{verdict.name}">
    <VerdictIcon verdict={verdict}/>{verdict_title(verdict)}
  </b>
}

pub view InstructionForm(
  verdict: Verdict,
  comment: Str,
  save_label: Str,
  on.save: Instruction,
  on.close,
) {
  fn save(chosen: Verdict, typed: Comment) {
    if chosen is :change and typed.is_blank() {
      fail calls.invalid("Say what should change.", field: "typed")
    }

    await on.save(Instruction { verdict: chosen, comment: typed })
  }

  // allow(unchecked-edit): `on.save` sends a Seen of what this replaces.
  <form
    on.submit={
      await save(form)
      on.close()
    }
  >
    <div class="row" role="radiogroup" aria-label="Instruction">
      for choice in Verdict.all {
        <label>
          <input type="radio" name="chosen" value={choice.name} checked={choice == verdict}/>
          {verdict_title(choice)}
        </label>
      }
    </div>
    <div>
      <textarea
        name="typed"
        aria-label="Comment"
        placeholder="What should the writer know?"
        value={comment}
        autofocus
      ></textarea>
    </div>
    <div class="row">
      <button class="primary small">{save_label}</button>
      <button type="button" class="ghost small" on.click={on.close()}>"Cancel"</button>
    </div>
  </form>
}
