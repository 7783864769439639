// Marks can agree with each other, or with the lead's pick, though their comments differ. A round
// has one instruction for each paragraph, so the other comments are "left out", and the lead is
// shown them before they send the round or approve the copy.
import codec
import json { Json }
import sha256
import ./account
import ./ballot { Ballot, Instruction }
import ./state { State }

pub data LeftOut { paragraph: Int, author: Text, instruction: Instruction }

pub LeftOut is Json

// An unsettled paragraph has none yet, since the lead still has to choose among its comments.
pub fn find(db: State, ballots: [Ballot]) -> List<LeftOut> {
  claim lists_each_comment(result, db, ballots)

  var comments = List<LeftOut>()
  for index, ballot in ballots {
    sent = ballot.outcome() else continue
    for id, instruction in ballot.marks {
      if instruction.comment.is_empty() or instruction.comment == sent.comment { continue }
      if instruction.is_overruled_by(sent) { continue }
      comments.push(LeftOut { paragraph: index + 1, author: account.name_of(db, id), instruction })
    }
  }

  comments
}

// The lead confirms this in place of the comments, which can be far larger than a request may be.
pub fn digest(comments: List<LeftOut>) -> Text { codec.hex(sha256.sha256(json.encode(comments))) }

// Each comment that would be left out is there, under its own paragraph and author, and no other
// is.
pub spec fn lists_each_comment(comments: [LeftOut], db: State, ballots: [Ballot]) -> Bool {
  is_whole = every index in 0..ballots.size {
    every id, mark in ballots[index].marks {
      if is_left_out(mark, ballots[index]) {
        any listed in comments {
          listed.paragraph == index + 1
            and listed.author == account.name_of(db, id)
            and listed.instruction == mark
        }
      }
    }
  }

  is_true = every listed in comments {
    1 <= listed.paragraph <= ballots.size
      and is_left_out(listed.instruction, ballots[listed.paragraph - 1])
      and any id, mark in ballots[listed.paragraph - 1].marks {
        listed.author == account.name_of(db, id) and listed.instruction == mark
      }
  }

  is_whole and is_true
}

// A keep or a cut would be sent with other words than its own. A change is its words, so one that
// isn't sent has been overruled, as has any mark with another verdict.
spec fn is_left_out(mark: Instruction, ballot: Ballot) -> Bool {
  mark.comment != ""
    and mark.verdict is not :change
    and ballot.outcome() is some(sent)
    and sent.verdict == mark.verdict
    and sent.comment != mark.comment
}
