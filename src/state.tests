// These tests break each rule on purpose. The mutations never do, so nothing else would notice if a
// rule were weakened or removed.
import ./terms { Allowance, Terms }

// Wren writes project "p" for Lee, who is the lead, and Rae.
fn sample_state() -> State {
  var sample = State {}
  sample.projects.insert("p", sample_project())
  sample
}

fn sample_project() -> Project {
  Project {
    title: "Home page",
    client: "Acme",
    currency: :usd,
    allowance: Allowance { terms: Terms { included_rounds: 2, extra_fee: 150 } },
    writer_id: "wren",
    lead_id: "lee",
    reviewer_ids: ["lee", "rae"],
  }
}

// Returns the name of the first rule that this edit breaks, or "" if it's allowed.
fn broken_by(user_id: Str, role: Int = 0, make_edit: fn(edit State)) -> Text {
  broken_from(sample_state(), user_id, role, make_edit)
}

fn broken_from(before: State, user_id: Str, role: Int = 0, make_edit: fn(edit State)) -> Text {
  var after = copy before, tx = saved_state.fake_tx(user_id, Moment.epoch(), role)
  make_edit(edit after)
  saved_state.run_rules(before, after, edit tx)
  if tx.broken_rule is some(rule) { "{rule.text()}" } else { "" }
}

fn edit_project(edit db: State, change: fn(edit Project)) { _ = db.projects.update("p", change) }

test "only staff can set someone else's name" {
  expect broken_by("ann", db => db.names.put("ann", "Ann")) == ""
  expect broken_by("bo", db => db.names.put("ann", "Ann")) != ""
  expect broken_by("bo", Role.staff.rank(), db => db.names.put("ann", "Ann")) == ""
}

test "a project's writer is whoever started it" {
  rule = "a project's writer is whoever started it"
  fresh = Project { ..sample_project(), lead_id: none, reviewer_ids: [] }
  expect broken_by("wren", db => db.projects.put("q", fresh)) == ""
  expect broken_by("mal", db => db.projects.put("q", fresh)) == rule
  expect broken_by("mal", db => edit_project(edit db, it => { it.writer_id = "mal" })) == rule
  expect broken_by("wren", db => db.projects.remove("p")) == rule
}
