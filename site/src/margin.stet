// Beside each paragraph, the client's side sees everyone's marks, and the lead settles them.
import calls
import widgets/dialog
import ../../src/ballot { Instruction }
import ../../src/reviews { Place, ReviewedParagraph }
import ./decisions { deciding_on_debate, own_change }
import ./instructions { InstructionForm, VerdictLabel }
import ./my_mark { MyMark }
import ./unsaved_words

// What this person can do to the draft that's shown.
pub type Mode = reading | marking | leading

pub view Margin(place: Place, paragraph: ReviewedParagraph, my_id: Str, mode: Mode) {
  live debate = paragraph.debate
  var is_wording = false
  live own_pick = own_change<Instruction?>()
  live own_mark = own_change<Instruction?>()
  live shows_own_words = mode is :leading and @is_wording

  fn settle(instruction: Instruction?) {
    @own_pick.ask_for(instruction)

    // allow(unchecked-edit): Marks are meant to keep arriving beside these buttons.
    await Server.reviews.settle(place, calls.Seen.of(@debate), instruction)
  }

  <StandingLine paragraph={paragraph}>
    if mode is :leading and @debate.pick is not none {
      <button
        class="ghost small"
        aria-label="Undo the pick for paragraph {paragraph.number}"
        on.click={await settle(none)}
      >
        "Undo"
      </button>
    }
    if mode is :leading {
      <button
        class="ghost small"
        aria-label="Use my own words for paragraph {paragraph.number}"
        on.click={@is_wording = true}
      >
        "Use my own words"
      </button>
    }
  </StandingLine>

  for mark in @debate.marks {
    is_chosen = paragraph.outcome == mark.instruction
    <Voice
      who={if mark.reviewer_id == my_id { "You" } else { mark.reviewer }}
      instruction={mark.instruction}
      class.chosen={is_chosen and paragraph.standing is :settled}
      class.overruled={mark.is_overruled}
    >
      if is_chosen and mode is not :reading and not mark.instruction.comment.is_empty() {
        <span class="badge primary">"In this round"</span>
      }
      if mark.is_overruled { <span class="badge">"Overruled"</span> }
      if mode is :leading and not is_chosen {
        <button
          class="small"
          aria-label="Use this: {mark.reviewer} on paragraph {paragraph.number}"
          on.click={await settle(mark.instruction)}
        >
          "Use this"
        </button>
      } else if mode is :marking and paragraph.my_mark != mark.instruction {
        <button
          class="ghost small"
          aria-label="Agree with {mark.reviewer} on paragraph {paragraph.number}"
          on.click={
            @own_mark.ask_for(mark.instruction)
            await agree(place, paragraph.my_mark, mark.instruction)
          }
        >
          "Agree"
        </button>
      }
    </Voice>
  }

  if @debate.pick is some(pick) and not @debate.marks.any(mark => mark.instruction == pick) {
    <Voice who="The lead's pick" instruction={pick} class.chosen={paragraph.standing is :settled}>
      if mode is :leading and paragraph.standing is :reopened {
        <button
          class="small"
          aria-label="Use this: the earlier pick for paragraph {paragraph.number}"
          on.click={await settle(pick)}
        >
          "Use this"
        </button>
      }
    </Voice>
  }

  if @shows_own_words {
    <OwnWords
      place={place}
      paragraph={paragraph}
      own_pick={@own_pick}
      on.close={@is_wording = false}
    />
  }

  // This is hidden and not removed, since it may hold a comment that's being typed.
  if mode is not :reading {
    <div hidden={@shows_own_words}>
      <MyMark place={place} mine={paragraph.my_mark} own_mark={@own_mark}/>
    </div>
  }
}

// Marks may change while the lead types. That stops their next press, and leaves the form alone.
view OwnWords(
  place: Place,
  paragraph: ReviewedParagraph,
  own_pick: own_change<Instruction?>,
  on.close,
) {
  var start = paragraph.outcome
  live decision = deciding_on_debate(paragraph.debate, own_pick)

  <InstructionForm
    name={unsaved_words.pick_form(place)}
    verdict={@start?.verdict else :change}
    comment={@start?.comment else ""}
    save_label="Settle on this"
    on.save={await @decision.press(seen => await Server.reviews.settle(place, seen, value))}
    on.close={on.close()}
  />
}

// Makes a colleague's mark this reviewer's too.
fn agree(place: Place, mine: Instruction?, theirs: Instruction) {
  if mine is some(mark) and not mark.comment.is_empty() {
    if not await dialog.confirm(
      "Replace your comment with theirs?",
      mark.comment,
      accept: "Replace it",
    ) {
      return
    }
  }

  // allow(unchecked-edit): They have just been shown any comment that this replaces.
  await Server.reviews.mark(place, calls.Seen.of(mine), theirs)
}

view StandingLine(paragraph: ReviewedParagraph, children: view()) {
  live mark_count = paragraph.debate.marks.size

  if paragraph.standing is :unmarked { return }
  <div class="row standing">
    match paragraph.standing {
      :disputed => <span class="status warning">"Reviewers disagree"</span>
      :reopened => <span class="status warning">"Marks changed since it was settled"</span>
      :settled => <span class="status primary">"Settled by the lead"</span>
      :agreed if @mark_count > 1 => <span class="status success">"{@mark_count} agree"</span>
      else => <span class="status success">"Unopposed"</span>
    }
    <div class="row end">children()</div>
  </div>
}

view Voice(who: Str, instruction: Instruction, children: view(), ...div) {
  <div class="voice" ...>
    <div class="row">
      <VerdictLabel verdict={instruction.verdict}/>
      <span class="muted who">{who}</span>
      <div class="row end">children()</div>
    </div>
    if not instruction.comment.is_empty() { <p class="comment">{instruction.comment}</p> }
  </div>
}
