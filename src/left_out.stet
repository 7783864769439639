// Marks can agree though their comments differ, and a round then carries only one of those
// comments. The lead is shown the rest before they end a review.
import codec
import json { Json }
import sha256
import ./account
import ./ballot { Ballot, Instruction }
import ./state { State }

pub data LeftOut { paragraph: Int, author: Text, instruction: Instruction }

pub LeftOut is Json

// An unsettled paragraph has none yet, since the lead still has to choose among its comments.
pub fn find(db: State, ballots: [Ballot]) -> List<LeftOut> {
  claim lists_all(result, db, ballots)

  var comments = List<LeftOut>()
  for index, ballot in ballots {
    if ballot.pick is some(pick) and pick.is_current { continue }
    sent = ballot.outcome() else continue
    for id, instruction in ballot.marks {
      if instruction.comment.is_empty() or instruction.comment == sent.comment { continue }
      comments.push(LeftOut { paragraph: index + 1, author: account.name_of(db, id), instruction })
    }
  }

  comments
}

// The lead confirms this in place of the comments, which can be far larger than a request may be.
pub fn digest(comments: List<LeftOut>) -> Text { codec.hex(sha256.sha256(json.encode(comments))) }

// Each comment that would be lost is there, under its own paragraph and author, and no other is.
pub spec fn lists_all(comments: [LeftOut], db: State, ballots: [Ballot]) -> Bool {
  is_whole = every index in 0..ballots.size {
    every id, mark in ballots[index].marks {
      if would_be_lost(mark, ballots[index]) {
        any listed in comments {
          listed.paragraph == index + 1
            and listed.author == account.name_of(db, id)
            and listed.instruction == mark
        }
      }
    }
  }

  is_true = every listed in comments {
    1 <= listed.paragraph <= ballots.size
      and would_be_lost(listed.instruction, ballots[listed.paragraph - 1])
      and any id, mark in ballots[listed.paragraph - 1].marks {
        listed.author == account.name_of(db, id) and listed.instruction == mark
      }
  }

  is_whole and is_true
}

// Other words would be sent in its place, and no up-to-date pick has overruled it.
spec fn would_be_lost(mark: Instruction, ballot: Ballot) -> Bool {
  mark.comment != ""
    and ballot.pick?.is_current != true
    and ballot.outcome() is some(sent)
    and sent.comment != mark.comment
}
