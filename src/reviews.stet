// The client's side of a draft: marking its paragraphs, and settling where the marks disagree.
import calls { Seen }
import json { Json }
import unicode
import server/backend { Tx, User }
import server/private_rows { Private }
import ./access { Action, Seat }
import ./account
import ./activity
import ./ballot { Ballot, Instruction, Pick }
import ./left_out { LeftOut }
import ./rounds { Outgoing }
import ./send_backs { SendBackSummary }
import ./state { ReviewDeed, ReviewStep, State }

pub data Place { project_id: Text, draft: Int, paragraph: Int }

pub data Mark {
  key reviewer_id: Text,
  reviewer: Text,
  instruction: Instruction,
  is_overruled: Bool,
}

// What the lead had before them when they settled a paragraph.
pub data Debate { marks: List<Mark>, pick: Instruction? }

pub type Standing = unmarked | agreed | settled | disputed | reopened

pub data ReviewedParagraph {
  key number: Int,
  debate: Debate,
  my_mark: Instruction?,
  standing: Standing,
  outcome: Instruction?,
}

pub data Reviewer { key id: Text, name: Text, is_finished: Bool }

// `reviewers` leaves out the lead, who finishes by sending the round.
pub data Review {
  draft: Int,
  my_id: Text,
  paragraphs: List<ReviewedParagraph>,
  reviewers: List<Reviewer>,
  invited: List<Text>,
  outgoing: Outgoing,
  left_out: List<LeftOut>,
  send_back_summary: SendBackSummary,
}

// A tab that's left open through a release expects the old name.
pub Review is Json { send_back_summary as "returning" }

// Gives the latest draft's review if there's no `draft`. The writer always gets none.
export query get(user: User, db: State, project_id: Text, draft: Int?) -> Review? {
  // It has every comment that the round would leave out, and those are the ones that the lead
  // confirms.
  claim if succeeds and result is some(review) {
    left_out.lists_each_comment(
      review.left_out,
      db,
      access.saved_ballots(db, project_id, review.draft),
    ) and review.outgoing.left_out_digest == left_out.digest(review.left_out)
  }

  // No comment goes missing in silence, whatever the rules for overruling and listing may be.
  claim if succeeds and result is some(review) {
    accounts_for_all(review, db, access.saved_ballots(db, project_id, review.draft))
  }

  seat = access.seat(db, user, project_id, :read)
  client = try access.client_side(seat)
  number = draft else seat.project.progress.draft
  ballots = client.ballots(db, number)
  left_out_comments = left_out.find(db, ballots)
  colleagues = seat.project.reviewer_ids.filter(id => id != seat.project.lead_id)
  Review {
    draft: number,
    my_id: user.id,
    paragraphs: List.filled_by(
      ballots.size,
      index => describe(db, seat, index + 1, ballots[index]),
    ),
    reviewers: colleagues.map(id => Reviewer {
      id,
      name: account.name_of(db, id),
      is_finished: client.has_finished(db, number, id),
    }),
    invited: db.invited_to(project_id),
    outgoing: rounds.outgoing(seat, number, ballots, left_out_comments),
    left_out: left_out_comments,
    send_back_summary: send_backs.summary(project_id, number, ballots),
  }
}

fn describe(db: State, seat: Seat, number: Int, ballot: Ballot) -> ReviewedParagraph {
  outcome = ballot.outcome()
  ReviewedParagraph {
    number,
    debate: debate_of(db, ballot),
    my_mark: ballot.marks.get(seat.user_id),
    standing: standing(outcome is not none, ballot.pick is not none, ballot.marks.size > 0),
    outcome,
  }
}

table standing(has_outcome: Bool, has_pick: Bool, has_marks: Bool) -> Standing {
  false | false | _     => :disputed
  false | true  | _     => :reopened
  true  | true  | _     => :settled
  true  | false | true  => :agreed
  true  | false | false => :unmarked
}

fn debate_of(db: State, ballot: Ballot) -> Debate {
  outcome = ballot.outcome()
  marks = ballot.marks.map((reviewer_id, instruction) => Mark {
    reviewer_id,
    reviewer: account.name_of(db, reviewer_id),
    instruction,
    is_overruled: instruction.is_overruled_by(outcome),
  })

  Debate { marks, pick: ballot.pick?.instruction }
}

// Sets the user's own mark, or removes it. `seen` is the one that it replaces, so that a screen
// that's behind can't wipe out a comment that they wrote on another.
export mutation mark(
  user: User,
  edit db: State,
  edit tx: Tx,
  place: Place,
  seen: Seen<Instruction?>,
  instruction: Instruction?,
) {
  // A reviewer whose screen is up to date is always heard.
  claim succeeds
    == (may_mark(old db, user.id, place)
      and seen.value == ballot_at(old db, place).marks.get(user.id))
  claim if succeeds {
    is_as_typed(ballot_at(db, place).marks.get(user.id), instruction)
  }

  // It's activity just when their mark changes.
  claim if succeeds {
    if ballot_at(db, place).marks.get(user.id) == seen.value {
      identical(db.last_steps, (old db).last_steps)
    } else {
      is_last_step(db, tx, place, :marked)
    }
  }

  var ballot = open_ballot(db, user, place, :mark)
  seen.check_unchanged(
    ballot.marks.get(user.id),
    message: "You've changed this mark on another screen. Check it, and try again.",
  )
  new_mark = instruction.map(typed => typed.as_saved())
  if new_mark == ballot.marks.get(user.id) { return }
  ballot.set_mark(user.id, new_mark)
  save_ballot(edit db, tx, place, ballot, :marked)
}

// Sets the lead's pick, which may be someone's mark or their own words, or takes it back.
export mutation settle(
  user: User,
  edit db: State,
  edit tx: Tx,
  place: Place,
  seen: Seen<Debate>,
  instruction: Instruction?,
) {
  spec was = ballot_at(old db, place)
  spec is_lead = (old db).projects.row(place.project_id)?.lead_id == user.id
  claim succeeds
    == (is_lead and may_mark(old db, user.id, place) and seen.value == debate_of(old db, was))
  claim if succeeds {
    is_as_typed(ballot_at(db, place).pick?.instruction, instruction)
  }

  claim if succeeds and instruction is not none { ballot_at(db, place).outcome() is not none }

  // Nobody is overruled by a lead who wasn't shown their mark.
  claim if succeeds {
    every id, said in was.marks {
      any shown in seen.value.marks { shown.reviewer_id == id and shown.instruction == said }
    }
  }

  // It's activity just when the pick changes, and the rule about last steps needs it to change no
  // mark.
  claim if succeeds {
    now = ballot_at(db, place)
    deed: ReviewDeed = if now.pick is none { :unsettled } else { :settled }
    identical(now.marks, was.marks)
      and if now.pick == was.pick {
        identical(db.last_steps, (old db).last_steps)
      } else {
        is_last_step(db, tx, place, deed)
      }
  }

  var ballot = open_ballot(db, user, place, :decide)
  seen.check_unchanged(
    debate_of(db, ballot),
    message: "This paragraph's marks have changed. Read them, and then choose again.",
  )
  pick = instruction.map(chosen => Pick { instruction: chosen.as_saved() })
  if pick == ballot.pick { return }
  ballot.pick = pick
  save_ballot(edit db, tx, place, ballot, if pick is none { :unsettled } else { :settled })
}

export mutation set_finished(
  user: User,
  edit db: State,
  edit tx: Tx,
  project_id: Text,
  draft: Int,
  is_finished: Bool,
) {
  access.seat(db, user, project_id, :mark).project.check_is_reviewing(draft)
  key = (project_id, draft, user.id)
  if db.finishes.has(key) == is_finished { return }
  if is_finished { db.finishes.put(key, tx.now) } else { db.finishes.remove(key) }
  activity.record(edit db, tx, project_id, draft, if is_finished { :finished } else { :resumed })
}

// Returns a paragraph's ballot, if the user may do `action` to it now.
fn open_ballot(db: State, user: User, place: Place, action: Action) -> Ballot {
  seat = access.seat(db, user, place.project_id, action)
  seat.project.check_is_reviewing(place.draft)
  if not (1 <= place.paragraph <= db.paragraph_count(place.project_id, place.draft)) {
    fail calls.not_found("There's no such paragraph.")
  }

  seat.as_client().ballot(db, place.draft, place.paragraph)
}

fn save_ballot(edit db: State, tx: Tx, place: Place, ballot: Ballot, deed: ReviewDeed) {
  Place { project_id, draft, paragraph } = place
  db.ballots.put((project_id, draft, paragraph), Private(project_id, ballot))
  activity.record(edit db, tx, project_id, draft, deed, paragraph)
}

// ## The claims' terms

// Where a paragraph is settled, each saved comment's words would be sent, or its mark is labeled as
// overruled, or it's in the list that the lead confirms.
spec fn accounts_for_all(review: Review, db: State, ballots: [Ballot]) -> Bool {
  review.paragraphs.size == ballots.size and every index in 0..ballots.size {
    every id, mark in ballots[index].marks {
      has_other_words = ballots[index].outcome() is some(sent) and sent.comment != mark.comment
      is_labeled = any shown in review.paragraphs[index].debate.marks {
        shown.reviewer_id == id and shown.instruction == mark and shown.is_overruled
      }

      is_listed = any listed in review.left_out {
        listed.paragraph == index + 1
          and listed.author == account.name_of(db, id)
          and listed.instruction == mark
      }

      if mark.comment != "" and has_other_words { is_labeled or is_listed }
    }
  }
}

spec fn ballot_at(db: State, place: Place) -> Ballot {
  access.saved_ballot(db, place.project_id, place.draft, place.paragraph)
}

spec fn is_last_step(db: State, tx: Tx, place: Place, deed: ReviewDeed) -> Bool {
  access.saved_step(db, place.project_id, place.draft)
    == ReviewStep { deed, paragraph: place.paragraph, reviewer_id: tx.user_id, at: tx.now }
}

spec fn may_mark(db: State, user_id: Str, place: Place) -> Bool {
  project = db.projects.row(place.project_id) else return false
  posted = db.drafts.row((place.project_id, place.draft)) else return false
  project.reviewer_ids.has(user_id)
    and project.progress.is_reviewing(place.draft)
    and 1 <= place.paragraph <= posted.paragraphs.size
}

spec fn is_as_typed(saved: Instruction?, typed: Instruction?) -> Bool {
  given = typed else return saved is none
  kept = saved else return false
  kept.verdict == given.verdict
    and if given.comment.is_blank() {
      kept.comment == ""
    } else {
      kept.comment == unicode.trim(given.comment)
    }
}
