// What the writer says, with a new draft, about each change and cut of the latest round.
import calls
import ./ballot { Comment, Instruction, trimmed }
import ./state

// `carried_by` is the number of the new paragraph that carries a change.
pub data Done { note: Comment = "", carried_by: Int? = none }

// No draft is posted with `unanswered`. It's for the writer's form, and for showing older drafts.
pub type Reply = unanswered | done(Done) | declined(reason: Comment)

// `paragraph` is the item's number in the draft that the round was sent on.
pub data Answer { key paragraph: Int, reply: Reply = :unanswered }

pub fn reply_to(answers: [Answer], paragraph: Int) -> Reply {
  answers.first_where(answer => answer.paragraph == paragraph)?.reply else :unanswered
}

// Returns the answers as they'll be saved, or fails, naming an item at fault. `asked` has the
// round's instruction for each paragraph, and is empty if there has been no round.
pub fn read(typed: [Answer], asked: [Instruction], paragraph_count: Int) -> List<Answer> {
  claim if succeeds { state.answers_in_full(result, asked, paragraph_count) }

  answers =
    typed.map(answer => Answer { paragraph: answer.paragraph, reply: answer.reply.as_saved() })
  for index, answer in answers {
    check_answer(answer, asked, paragraph_count, "answers[{index}].reply")
  }

  check_one_each(answers, asked)
  answers
}

fn check_one_each(answers: [Answer], asked: [Instruction]) {
  claim succeeds == state.has_one_answer_each(answers, asked)

  for index, instruction in asked {
    given = answers.count(answer => answer.paragraph == index + 1)
    if given > 1 {
      fail calls.invalid("Item {index + 1} has more than one answer.")
    }

    if given == 0 and instruction.asks_for_work() {
      fail calls.invalid("Item {index + 1} needs an answer.")
    }
  }
}

fn check_answer(answer: Answer, asked: [Instruction], paragraph_count: Int, field: Str) {
  claim succeeds == state.is_valid_answer(answer, asked, paragraph_count)

  number = answer.paragraph
  if not (1 <= number <= asked.size and asked[number - 1].asks_for_work()) {
    fail calls.invalid("Item {number} isn't a change or a cut, so it takes no answer.")
  }

  match answer.reply {
    :unanswered => fail calls.invalid("Item {number} needs an answer.", field: field)
    :declined(reason) => if reason.is_blank() {
      fail calls.invalid("Say why item {number} is declined.", field: "{field}.declined")
    }
    :done(done) => {
      named = done.carried_by else return
      if asked[number - 1].verdict is :cut {
        fail calls.invalid("Item {number} is a cut, so no paragraph carries it.")
      }

      if not (1 <= named <= paragraph_count) {
        fail calls.invalid(
          "Item {number} names paragraph {named}, which this draft doesn't have.",
          field: "{field}.done.carried_by",
        )
      }
    }
  }
}

fn Reply.as_saved(self) -> Reply {
  match self {
    :unanswered => :unanswered
    :done(done) => :done(Done { ..done, note: trimmed(done.note) })
    :declined(reason) => :declined(trimmed(reason))
  }
}
