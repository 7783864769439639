// A ballot is all that the client's side has said about one paragraph. This file decides whether
// they disagree, and which single instruction speaks for them.
import unicode

pub type Verdict = keep | change | cut
pub type Comment = Text where it.char_count() <= 1_000, "Keep a comment to 1,000 characters."

pub data Instruction { verdict: Verdict, comment: Comment = "" }
  where verdict is not :change or not comment.is_blank(), "Say what should change."

// The lead's choice. It stops being current if the marks that they chose among change.
pub data Pick { instruction: Instruction, is_current: Bool = true }

// Each reviewer has at most one mark, under their id.
pub data Ballot { marks: Map<Text, Instruction> = Map(), pick: Pick? = none }

pub fn Instruction.asks_for_work(self) -> Bool { @verdict is not :keep }

// A keep or a cut means the same whatever its comment says, but a change is its comment.
pub fn Instruction.agrees_with(self, other: Instruction) -> Bool {
  @verdict == other.verdict and (@verdict is not :change or @comment == other.comment)
}

// `outcome` is this mark's paragraph's. Nobody is overruled while that's unsettled.
pub fn Instruction.is_overruled_by(self, outcome: Instruction?) -> Bool {
  outcome is some(chosen) and not @agrees_with(chosen)
}

// A comment as it's saved, whether on a mark, a pick or an answer. Otherwise a stray space would
// make two changes disagree, or be sent in place of a real comment.
pub fn trimmed(comment: Comment) -> Comment {
  if comment.is_blank() { "" } else { unicode.trim(comment) }
}

pub fn Instruction.as_saved(self) -> Instruction {
  Instruction { verdict: @verdict, comment: trimmed(@comment) }
}

// Two reviewers want things that the writer can't do at once. This is the claims' own definition,
// so that a slip in `agrees_with` can't change them too.
spec fn Ballot.has_conflict(self) -> Bool {
  any a in @marks.values() {
    any b in @marks.values() {
      a.verdict != b.verdict or (a.verdict is :change and a.comment != b.comment)
    }
  }
}

// Returns what the writer would be told, or none if the lead has a disagreement to settle.
pub fn Ballot.outcome(self) -> Instruction? {
  claim if @pick is none { (result is none) == @has_conflict() }
  claim if @pick is some(pick) and pick.is_current { result == pick.instruction }

  // No reviewer loses a disagreement unless the lead has chosen, knowing what they all said.
  claim if @has_conflict() and result is not none { @pick?.is_current == true }

  // An overruled comment can't slip out because the marks have changed since.
  claim if @pick is some(pick) and result is some(sent) { sent == pick.instruction }

  // Nor can a pick that's out of date overrule anyone, even if they all agree with each other.
  claim if @pick is some(pick) and not pick.is_current and result is not none {
    if @marks.size == 0 {
      pick.instruction.verdict is :keep and pick.instruction.comment == ""
    } else {
      @marks.values().has(pick.instruction)
    }
  }

  // The writer is never told something that nobody said, and an unmarked paragraph is kept.
  claim if @pick is none and result is some(sent) {
    if @marks.size == 0 {
      sent.verdict is :keep and sent.comment == ""
    } else {
      @marks.values().has(sent)
    }
  }

  agreed = consensus(@marks.values())
  pick = @pick else return agreed
  if pick.is_current or agreed == pick.instruction { pick.instruction } else { none }
}

fn consensus(marks: [Instruction]) -> Instruction? {
  first = marks.first() else return Instruction { verdict: :keep }
  if not marks.all(mark => mark.agrees_with(first)) { return none }
  marks.first_where(mark => not mark.comment.is_empty()) else first
}

// Sets a reviewer's mark, or removes it if `mark` is none. Unless they're siding with the lead's
// pick, the lead has to look again.
pub fn Ballot.set_mark(edit self, reviewer_id: Str, mark: Instruction?) {
  claim @marks.get(reviewer_id) == mark

  // It leaves everyone else's marks alone, and can only make the lead's pick out of date.
  claim (old @marks).all((id, other) => id == reviewer_id or @marks.get(id) == other)
  claim @marks.all((id, _) => id == reviewer_id or (old @marks).has(id))
  claim @pick?.instruction == (old @pick)?.instruction
  claim @pick?.is_current != true or (old @pick)?.is_current == true

  // A new objection is never hidden behind a pick that was made without it.
  claim if @pick is some(pick) and pick.is_current {
    mark == pick.instruction or mark == (old @marks).get(reviewer_id)
  }

  // The same, as `State.rules` puts it. That rule's proof is much steadier with this.
  claim if @pick is some(pick) and pick.is_current {
    (old @marks).all((id, _) => @marks.has(id))
      and @marks.all((id, now) => now == pick.instruction or (old @marks).get(id) == now)
  }

  if @marks.get(reviewer_id) == mark { return }
  match mark {
    some(instruction) => @marks[reviewer_id] = instruction
    none => @marks.retain((id, _) => id != reviewer_id)
  }

  if edit @pick is some(pick) and mark != pick.instruction { pick.is_current = false }
}
