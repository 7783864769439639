pub fn keep(comment: Str = "") -> Instruction { Instruction { verdict: :keep, comment } }
pub fn change(comment: Str) -> Instruction { Instruction { verdict: :change, comment } }
pub fn cut(comment: Str = "") -> Instruction { Instruction { verdict: :cut, comment } }

// The reviewers' ids are "0", "1" and so on.
fn marked(marks: [Instruction]) -> Ballot {
  var ballot = Ballot {}
  for index, mark in marks { ballot.set_mark("{index}", mark) }
  ballot
}

test "marks that agree become one instruction, with the first comment" {
  expect marked([]).outcome() == keep()
  expect marked([change("Shorter"), change("Shorter")]).outcome() == change("Shorter")
  expect marked([cut(), cut("Dated"), cut("Dull")]).outcome() == cut("Dated")
}

test "different verdicts disagree, as do different changes, and a majority settles nothing" {
  expect marked([keep(), keep(), each(cut(), change("Shorter"))]).outcome() is none
  expect marked([change("Shorter"), change("Longer")]).outcome() is none
  expect marked([change("Dated"), cut("Dated")]).outcome() is none
}

test "a pick stands until someone says something new against it" {
  var ballot = marked([keep(), cut("Dated")])
  ballot.pick = Pick { instruction: keep() }
  ballot.set_mark("1", cut("Dated"))
  ballot.set_mark("2", keep())
  expect ballot.outcome() == keep()
  ballot.set_mark("1", cut("It's against the law"))
  expect ballot.outcome() is none
  ballot.set_mark("1", keep())
  expect ballot.outcome() == keep()
}

test "an overruled mark doesn't win because the picked one is taken back" {
  var ballot = marked([change("Warmer"), cut("This is dreadful")])
  ballot.pick = Pick { instruction: change("Warmer") }
  ballot.set_mark("0", none)
  expect ballot.outcome() is none
}
