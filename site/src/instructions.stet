// Showing and writing an instruction, whether it's a reviewer's mark or the lead's own wording.
import calls
import drafts
import editing { Draft }
import icons { Icon }
import ../../src/ballot { Comment, Instruction, Verdict }
import ./unsaved_words { NewWords }

pub table verdict_title(verdict: Verdict) -> Str {
  :keep   => "Keep"
  :change => "Change"
  :cut    => "Cut"
}

pub view VerdictIcon(verdict: Verdict) {
  match verdict {
    :keep => <Icon name={icons.check}/>
    :change => <Icon name={icons.pencil}/>
    :cut => <Icon name={icons.scissors}/>
  }
}

pub view VerdictLabel(verdict: Verdict) {
  <b class="verdict verdict-{verdict.name}">
    <VerdictIcon verdict={verdict}/>{verdict_title(verdict)}
  </b>
}

// Unlike an Instruction, this may be a change that has no comment yet.
data Wording { verdict: Verdict, comment: Comment }

// What's typed is kept on the device under `name` until it's saved or canceled.
pub view InstructionForm(
  name: Str,
  verdict: Verdict,
  comment: Str,
  save_label: Str,
  on.save: Instruction,
  on.close,
) {
  var draft = Draft<Wording>.blank().preset((edit new) => new.set(Wording { verdict, comment }))

  fn save(typed: Wording) {
    if typed.verdict is :change and typed.comment.is_blank() {
      fail calls.invalid("Say what should change.", field: "comment")
    }

    await on.save(Instruction { verdict: typed.verdict, comment: typed.comment })
  }

  // allow(unchecked-edit): `on.save` sends a Seen of what this replaces.
  <form
    edits={edit @draft}
    key={name}
    on.submit={
      await save(form)
      form.reset()
      on.close()
    }
  >
    <div class="row" role="radiogroup" aria-label="Instruction">
      for choice in Verdict.all {
        <label>
          <input type="radio" value={choice.name} checked={edit @draft.verdict}/>
          {verdict_title(choice)}
        </label>
      }
    </div>
    <div>
      <textarea
        aria-label={unsaved_words.field_label}
        placeholder="What should the writer know?"
        value={edit @draft.comment}
        autofocus
      ></textarea>
    </div>
    <drafts.Autosave name={name}/>
    if unsaved_words.are_new(@draft.comment.text(), comment) { <NewWords form_name={name}/> }
    <div class="row">
      <button class="primary small">{save_label}</button>
      <button
        type="button"
        class="ghost small"
        on.click={
          form.reset()
          on.close()
        }
      >
        "Cancel"
      </button>
    </div>
  </form>
}
