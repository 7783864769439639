// These tests break each rule on purpose. The mutations never do, so nothing else would notice if a
// rule were weakened or removed.
import ./answers { declined, done }
import ./ballot { cut, keep, Pick }
import ./project { LeadRequest, Stage }
import ./terms { Allowance, Money, Terms }

// Wren writes project "p" for Lee, who is the lead, and Rae. They're reviewing its first draft.
fn sample_state() -> State {
  var sample = State {}
  sample.projects.insert("p", sample_project())
  sample.drafts.insert(("p", 1), draft_of("Hello"))
  put_ballot(edit sample, disputed())
  sample
}

// Lee would keep the draft's only paragraph, and Rae would cut it.
fn disputed() -> Ballot {
  var marked = Ballot {}
  marked.set_mark("lee", keep())
  marked.set_mark("rae", cut())
  marked
}

fn put_ballot(edit db: State, marked: Ballot) { db.ballots.put(("p", 1, 1), Private("p", marked)) }

fn draft_of(text: Str) -> PostedDraft {
  PostedDraft { paragraphs: [text], note: "", due: none, posted_at: Moment.epoch() }
}

fn sample_project() -> Project {
  Project {
    title: "Home page",
    client: "Acme",
    currency: :usd,
    allowance: Allowance { terms: Terms { included_rounds: 2, extra_fee: 150 } },
    progress: Progress { draft: 1, stage: :reviewing },
    writer_id: "wren",
    lead_id: "lee",
    reviewer_ids: ["lee", "rae"],
    started_at: Moment.epoch(),
  }
}

fn new_project() -> Project {
  Project { ..sample_project(), progress: Progress {}, lead_id: none, reviewer_ids: [] }
}

// Returns the name of the first rule that this edit breaks, or "" if it's allowed.
fn broken_by(user_id: Str, role: Int = 0, make_edit: fn(edit State)) -> Text {
  broken_from(sample_state(), user_id, role, make_edit)
}

fn broken_from(before: State, user_id: Str, role: Int = 0, make_edit: fn(edit State)) -> Text {
  var after = copy before, tx = saved_state.fake_tx(user_id, Moment.epoch(), role)
  make_edit(edit after)
  saved_state.run_rules(before, after, edit tx)
  if tx.broken_rule is some(rule) { "{rule.text()}" } else { "" }
}

fn edit_project(edit db: State, change: fn(edit Project)) { _ = db.projects.update("p", change) }

test "only staff can set someone else's name" {
  expect broken_by("ann", db => db.names.put("ann", "Ann")) == ""
  expect broken_by("bo", db => db.names.put("ann", "Ann")) != ""
  expect broken_by("bo", Role.staff.rank(), db => db.names.put("ann", "Ann")) == ""
}

test "only staff can set someone else's address, and nobody can change one" {
  expect broken_by("ann", db => db.emails.put("ann", "ann@example.com")) == ""
  expect broken_by("bo", db => db.emails.put("ann", "ann@example.com"))
    == "only staff can set someone else's name or address"

  var joined = sample_state()
  joined.emails.put("ann", "ann@example.com")
  rank = each(Role.member, :admin).rank()
  expect broken_from(joined, "ann", rank, db => db.emails.put("ann", "lee@example.com"))
    == "an account's address never changes"
}

test "a project's writer is whoever started it" {
  rule = "a project's writer is whoever started it"
  fresh = new_project()
  expect broken_by("wren", db => add_project(edit db, fresh)) == ""
  expect broken_by("mal", db => db.projects.put("q", fresh)) == rule
  expect broken_by("mal", db => edit_project(edit db, it => { it.writer_id = "mal" })) == rule
  expect broken_by("wren", db => db.projects.remove("p")) == rule
}

test "the writer can't invite anyone once there's a lead, and a reviewer never can" {
  rule = "the lead invites, or the writer until there is one"
  by = each("lee", "wren", "rae", "mal")
  invitation = Invitation { inviter_id: by }
  broken = broken_by(by, db => db.invitations.put(("p", "sam@example.com"), invitation))
  expect broken == if by == "lee" { "" } else { rule }
}

test "reviewers join by invitation, and only the lead removes them" {
  rule = "reviewers join by invitation, and only the lead removes them"
  var invited = sample_state()
  invited.emails.put("sam", "sam@example.com")
  invited.invitations.put(("p", "sam@example.com"), Invitation { inviter_id: "lee" })
  with_sam = Project { ..sample_project(), reviewer_ids: ["lee", "rae", "sam"] }
  expect broken_from(invited, "sam", db => db.projects.put("p", with_sam)) == ""
  expect broken_from(invited, "wren", db => db.projects.put("p", with_sam)) == rule
  expect broken_by("sam", db => db.projects.put("p", with_sam)) == rule

  without_rae = Project { ..sample_project(), reviewer_ids: ["lee"] }
  expect broken_by("lee", db => db.projects.put("p", without_rae)) == ""
  expect broken_by("wren", db => db.projects.put("p", without_rae)) == rule
}

test "once there's a lead, only an invitation from the client's side lets anyone in" {
  rule = "reviewers join by invitation, and only the lead removes them"
  inviter_id = each("rae", "wren", "removed")  // Rae may have been the lead before Lee.
  var invited = sample_state()
  invited.emails.put("sam", "sam@example.com")
  invited.invitations.put(("p", "sam@example.com"), Invitation { inviter_id })
  with_sam = Project { ..sample_project(), reviewer_ids: ["lee", "rae", "sam"] }
  broken = broken_from(invited, "sam", db => db.projects.put("p", with_sam))
  expect broken == if inviter_id == "rae" { "" } else { rule }
}

// Wren asked, this long ago, for that person to take over.
fn requested_state(reviewer_id: Str, age: Duration) -> State {
  var sample = sample_state()
  set_request(edit sample, reviewer_id, age)
  sample
}

fn set_request(edit db: State, reviewer_id: Str, age: Duration) {
  edit_project(edit db, it => {
    it.lead_request = LeadRequest { reviewer_id, asked_at: Moment.epoch() - age }
  })
}

test "only the lead gives up their place, unless the writer asked for that 168 hours ago" {
  rule = "a lead only loses their place by handing over, or by leaving a request open for 168 hours"
  (start, is_due) = each(
    (sample_state(), false),
    (requested_state("rae", 168h - 1ms), false),
    (requested_state("sam", 168h), false),
    (requested_state("rae", 168h), true),
  )
  by = each("lee", "wren", "rae")
  led_by_rae = Project { ..sample_project(), lead_id: "rae" }
  broken = broken_from(start, by, db => db.projects.put("p", led_by_rae))
  expect broken == if by == "lee" or (by == "wren" and is_due) { "" } else { rule }
}

const request_rule =
  "only the writer asks for a new lead, and that ends if the lead changes or the reviewer goes"

test "only the writer asks, for another reviewer, and a new request can't keep an old one's time" {
  start = each(sample_state(), requested_state("sam", 1h))
  (by, named, age) = (each("wren", "lee", "rae"), each("rae", "lee", "mal"), each(0s, 1h))
  broken = broken_from(start, by, db => set_request(edit db, named, age))
  expect broken == if by == "wren" and named == "rae" and age == 0s { "" } else { request_rule }
}

test "a request doesn't outlast its lead or its reviewer, and no other reviewer ends it" {
  start = requested_state("rae", 1h)
  expect broken_from(start, "lee", db => edit_project(edit db, it => { it.lead_id = "rae" }))
    == request_rule
  expect broken_from(start, "lee", db => edit_project(edit db, it => { it.reviewer_ids = ["lee"] }))
    == request_rule

  by = each("lee", "wren", "rae")
  broken = broken_from(start, by, db => db.projects.put("p", sample_project()))
  expect broken == if by == "rae" { request_rule } else { "" }
}

test "the reviewers are led by one of themselves, and never by the writer" {
  rule = "the reviewers are led by one of themselves, and never by the writer"
  lead_id = each("wren", "mal")
  (start, usurped) = (requested_state(lead_id, 168h), Project { ..sample_project(), lead_id })
  expect broken_from(start, each("wren", "lee"), db => db.projects.put("p", usurped)) == rule

  without_lee = Project { ..sample_project(), reviewer_ids: ["rae"] }
  expect broken_by("lee", db => db.projects.put("p", without_lee)) == rule

  led_by_writer = Project { ..new_project(), lead_id: "wren" }
  expect broken_by("wren", db => add_project(edit db, led_by_writer)) == rule
}

fn post_draft(edit db: State, number: Size) {
  db.drafts.put(("p", number), draft_of("Hi"))
  set_progress(edit db, number, :reviewing)
  set_additions(edit db, "wren", 1)
}

fn add_project(edit db: State, added: Project) {
  db.projects.put("q", added)
  set_additions(edit db, "wren", 1)
}

fn set_additions(edit db: State, user_id: Str, count: Int) {
  db.additions.put(user_id, DailyCount { day: time.date(Moment.epoch()), count })
}

fn set_progress(edit db: State, draft: Size, stage: Stage) {
  edit_project(edit db, it => { it.progress = Progress { draft, stage } })
}

test "only the writer posts a draft, and it never changes" {
  rule = "only the writer posts a draft, and it never changes"
  expect broken_by("wren", db => post_draft(edit db, 2)) == ""
  expect broken_by("lee", db => post_draft(edit db, 2)) == rule
  expect broken_by("wren", db => db.drafts.put(("p", 1), draft_of("Hi"))) == rule
  expect broken_by("wren", db => db.drafts.remove(("p", 1))) == rule
}

test "nobody makes, changes or removes someone else's mark" {
  (by, whose) = (each("lee", "rae", "wren", "mal"), each("rae", "wren"))
  var changed = disputed()
  changed.set_mark(whose, if whose == "rae" { each(some(keep()), none) } else { keep() })
  expect (broken_by(by, db => put_ballot(edit db, changed)) == "") == (by == "rae" and whose == by)
  expect broken_by(by, db => db.finishes.put(("p", 1, "sam"), Moment.epoch())) != ""
}

test "only the lead picks, and only while the draft is open" {
  settled = Ballot { ..disputed(), pick: Pick { instruction: cut() } }
  expect broken_by("lee", db => put_ballot(edit db, settled)) == ""
  expect broken_by("rae", db => put_ballot(edit db, settled)) != ""

  var closed = sample_state()
  edit_project(edit closed, it => { it.progress.stage = :writing })
  expect broken_from(closed, "lee", db => put_ballot(edit db, settled)) != ""
}

test "a changed mark puts the pick out of date, unless it sides with the pick" {
  rule = "a changed mark puts the pick out of date, unless it sides with the pick"
  picked = Ballot { ..disputed(), pick: Pick { instruction: cut("Dated") } }
  var start = sample_state()
  edit_project(edit start, it => it.reviewer_ids.push("sam"))
  put_ballot(edit start, picked)

  // Sam has no mark yet, so removing it changes nothing.
  (by, mark) = (each("lee", "rae", "sam"), each(some(cut("Dated")), keep("It's the law"), none))
  var changed = copy picked
  changed.marks.retain((id, _) => id != by)
  if mark is some(instruction) { changed.marks[by] = instruction }
  may_stand = mark == cut("Dated") or (by == "sam" and mark is none)
  broken = broken_from(start, by, db => put_ballot(edit db, changed))
  expect broken == if may_stand { "" } else { rule }

  changed.pick = Pick { instruction: cut("Dated"), is_current: false }
  expect broken_from(start, by, db => put_ballot(edit db, changed)) == ""
}

// ## Rounds

// Lee has settled on Rae's cut.
fn settled_state() -> State {
  var sample = sample_state()
  put_ballot(edit sample, Ballot { ..disputed(), pick: Pick { instruction: cut() } })
  sample
}

// Records and counts a round, without any of the mutation's checks.
fn force_round(edit db: State, instructions: List<Instruction>, fee: Fee? = none) {
  db.rounds.put(("p", 1), Round {
    project_id: "p",
    number: (db.projects.get("p")?.allowance.rounds_sent() else 0) + 1,
    instructions,
    fee,
    lead_id: "lee",
    sent_at: Moment.epoch(),
  })

  edit_project(edit db, it => {
    it.progress.stage = :writing
    _ = it.allowance.use_round()
  })
}

test "a round can't have an unsettled, an overruled or a missing instruction" {
  rule = "a round has each paragraph's one settled instruction"
  expect broken_from(settled_state(), "lee", db => force_round(edit db, [cut()])) == ""
  expect broken_by("lee", db => force_round(edit db, [each(cut(), keep())])) == rule
  expect broken_from(settled_state(), "lee", db => force_round(edit db, [keep()])) == rule
  expect broken_from(settled_state(), "lee", db => force_round(edit db, [])) == rule
}

test "only the lead sends a round, and only once" {
  rule = "the lead sends a draft's round once, and it never changes"
  expect broken_from(settled_state(), "rae", db => force_round(edit db, [cut()])) == rule
  var sent = settled_state()
  force_round(edit sent, [cut()])
  expect broken_from(sent, "lee", db => force_round(edit db, [keep()])) == rule
  expect broken_from(sent, "lee", db => db.rounds.remove(("p", 1))) == rule
  expect broken_from(sent, "lee", db => force_round(edit db, [cut()])) == rule
  expect broken_from(sent, "lee", db => edit_project(edit db, it => {
    _ = it.allowance.use_round()
  })) == "the rounds that are counted are those that were sent"
}

test "a round is free while any are included, and then costs the agreed fee" {
  rule = "a round is free while any are included, and then costs the agreed fee"
  expect broken_from(settled_state(), "lee", db => force_round(edit db, [cut()], fee: 150)) == rule
  var spent = settled_state()
  edit_project(edit spent, it => { it.allowance.included_used = 2 })
  expect broken_from(spent, "lee", db => force_round(edit db, [cut()], fee: 150)) == ""
  expect broken_from(spent, "lee", db => force_round(edit db, [cut()], fee: 151)) == rule
  expect broken_from(spent, "lee", db => force_round(edit db, [cut()])) == rule
}

test "a round takes the next number, and says who sent it and when" {
  slip = each("behind", "ahead", "sender", "time")
  broken = broken_from(settled_state(), "lee", db => {
    force_round(edit db, [cut()])
    _ = db.rounds.update(("p", 1), round => {
      match slip {
        "behind" => round.number = 0
        "ahead" => round.number = 2
        "sender" => round.lead_id = "rae"
        else => round.sent_at += 1h
      }
    })
  })

  expect broken == "a round takes the next number, and says who sent it and when"
}

test "a round can't be used up on keeping everything" {
  var content = sample_state()
  put_ballot(edit content, Ballot { ..disputed(), pick: Pick { instruction: keep("Lovely") } })
  expect broken_from(content, "lee", db => force_round(edit db, [keep("Lovely")]))
    == "a round asks for a change or a cut"
}

fn post_answers(edit db: State, number: Size, given: List<Answer>) {
  post_draft(edit db, number)
  _ = db.drafts.update(("p", number), posted => { posted.answers = given })
}

test "a draft answers each change and cut of the latest round, and nothing else" {
  rule = "a draft answers each change and cut of the latest round, and nothing else"
  expect broken_by("wren", db => post_answers(edit db, 2, [done(1)])) == rule

  var sent = settled_state()
  force_round(edit sent, [cut()])
  number: Size = each(2, 3)
  if number == 3 {
    post_answers(edit sent, 2, [done(1)])
    sent.additions.remove("wren")
  }

  expect broken_from(sent, "wren", db => post_answers(edit db, number, [declined(1, "No")])) == ""
  faults: List<List<Answer>> = [
    [],
    [Answer { paragraph: 1 }],
    [declined(1, " ")],
    [done(1, carried_by: 1)],
    [done(1), done(1)],
    [done(1), done(2)],
  ]
  for given in faults {
    expect broken_from(sent, "wren", db => post_answers(edit db, number, given)) == rule
  }
}

test "posted answers never change" {
  var answered = settled_state()
  force_round(edit answered, [cut()])
  post_answers(edit answered, 2, [declined(1, "No")])
  expect broken_from(answered, "wren", db => post_answers(edit db, 2, [done(1)]))
    == "only the writer posts a draft, and it never changes"
}

// Records an approval, without any of the mutation's checks.
fn force_approval(edit db: State, lead_id: Str, at: Moment = Moment.epoch()) {
  edit_project(edit db, it => {
    it.progress.stage = :approved
    it.approval = Approval { lead_id, at }
  })
}

test "only the lead approves the copy, and that's final" {
  rule = "only the lead approves the copy, and that's final"
  by = each("lee", "wren", "rae")
  broken = broken_from(settled_state(), by, db => force_approval(edit db, by))
  expect broken == if by == "lee" { "" } else { rule }
  var done = settled_state()
  force_approval(edit done, "lee")
  expect broken_from(done, by, db => set_progress(edit db, 1, :reviewing)) == rule
  expect broken_from(done, "wren", db => post_draft(edit db, 2)) == rule
}

test "an approval says who gave it and when, and that never changes" {
  rule = "only the lead approves the copy, and that's final"
  var done = settled_state()
  force_approval(edit done, "lee")
  for start in [settled_state(), copy done] {
    expect broken_from(start, "lee", db => force_approval(edit db, "rae")) == rule
    expect broken_from(start, "lee", db => force_approval(edit db, "lee", Moment.epoch() + 1h))
      == rule
  }

  expect broken_from(done, "lee", db => edit_project(edit db, it => { it.approval = none })) == rule
  expect broken_from(settled_state(), "lee", db => set_progress(edit db, 1, :approved)) == rule
  early = Project { ..sample_project(), approval: Approval { lead_id: "lee", at: Moment.epoch() } }
  expect broken_by("lee", db => db.projects.put("p", early)) == rule
}

test "a disputed draft can't be approved, and nor can one whose round was sent" {
  rule = "only an open draft is approved, and only with every disagreement settled"
  var reopened = sample_state(), sent = settled_state()
  put_ballot(edit reopened, Ballot {
    ..disputed(),
    pick: Pick { instruction: cut(), is_current: false },
  })

  force_round(edit sent, [cut()])
  for start in [sample_state(), reopened, sent] {
    expect broken_from(start, "lee", db => force_approval(edit db, "lee")) == rule
  }
}

test "only the writer changes the terms, and never for the worse once agreed" {
  (by, included_rounds, extra_fee) = (each("wren", "lee"), each(1, 3), each(149, 151))
  terms = Terms { included_rounds, extra_fee: Money.units(extra_fee * 100) }
  broken = broken_by(by, db => edit_project(edit db, it => { it.allowance.terms = terms }))
  expect (broken == "") == (by == "wren" and included_rounds == 3 and extra_fee == 149)
}

// ## Sending back

// Round 1 cut the only paragraph. Draft 2 is open, and has this text.
fn followed_state(text: Str = "Hello") -> State {
  var sample = settled_state()
  force_round(edit sample, [cut()])
  post_draft(edit sample, 2)
  sample.drafts.put(("p", 2), PostedDraft { ..draft_of(text), answers: [done(1)] })
  sample
}

// Records a send-back, without any of the mutation's checks.
fn force_send_back(edit db: State, items: List<Int>, lead_id: Str = "lee", ago: Duration = 0s) {
  db.send_backs.put(("p", 2), SendBack { items, lead_id, sent_at: Moment.epoch() - ago })
  set_progress(edit db, 2, :sent_back)
}

test "the lead sends an open draft back once, and the record of that never changes" {
  rule = "the lead sends an open draft back once, and the record of that never changes"
  open = followed_state()
  expect broken_from(open, "lee", db => force_send_back(edit db, [1])) == ""
  for by in ["rae", "wren"] {
    expect broken_from(open, by, db => force_send_back(edit db, [1], by)) == rule
    expect broken_from(open, "lee", db => force_send_back(edit db, [1], by)) == rule
  }

  expect broken_from(open, "lee", db => force_send_back(edit db, [1], ago: 1h)) == rule
  expect broken_from(open, "lee", db => {
    force_send_back(edit db, [1])
    set_progress(edit db, 2, :reviewing)
  }) == rule

  var returned = followed_state(), approved = followed_state()
  force_send_back(edit returned, [1])
  force_approval(edit approved, "lee")
  expect broken_from(returned, "lee", db => force_send_back(edit db, [1, 1])) == rule
  expect broken_from(returned, "lee", db => db.send_backs.remove(("p", 2))) == rule
  expect broken_from(approved, "lee", db => force_send_back(edit db, [1])) == rule
  expect broken_from(returned, "lee", db => set_progress(edit db, 2, :reviewing)) == progress_rule
  expect broken_from(open, "lee", db => set_progress(edit db, 2, :sent_back)) == progress_rule
}

test "sending back costs no round and no fee" {
  broken = broken_from(followed_state(), "lee", db => {
    force_send_back(edit db, [1])
    edit_project(edit db, it => { _ = it.allowance.use_round() })
  })

  expect broken == "sending back costs no round and no fee"
}

test "sending back only repeats outstanding items, and at least one" {
  faults: List<(Text, List<Int>)> = [("Hello", []), ("Hello", [1, 2]), ("Goodbye", [1])]
  for (text, items) in faults {
    expect broken_from(followed_state(text), "lee", db => force_send_back(edit db, items))
      == "sending back only repeats outstanding items, and at least one"
  }
}

// ## Progress

const progress_rule = "a draft opens as it's posted, and closes for good when it's sent, sent back, replaced or approved"

test "a sent or a replaced draft can't be reopened" {
  var closed = settled_state()
  if each(true, false) { force_round(edit closed, [cut()]) } else { post_draft(edit closed, 2) }
  by = each("wren", "lee")
  expect broken_from(closed, by, db => set_progress(edit db, 1, :reviewing)) == progress_rule
}

test "a project starts with no draft, and each one takes the next number and opens" {
  begun = Project { ..new_project(), progress: Progress { draft: 1 } }
  expect broken_by("wren", db => db.projects.put("q", begun)) == progress_rule
  expect broken_by("wren", db => post_draft(edit db, 3)) == progress_rule
  expect broken_by("wren", db => set_progress(edit db, 2, :reviewing)) == progress_rule
  expect broken_by("wren", db => db.drafts.put(("p", 2), draft_of("Hi"))) == progress_rule
}

test "a review doesn't go back to the writer without a round" {
  expect broken_by(each("wren", "lee"), db => set_progress(edit db, 1, :writing)) == progress_rule
}

const additions_rule = "each new project or draft counts toward its writer's limit for the day"

test "a project or a draft is only added if it's counted, and is within the day's limit" {
  (earlier, counted, is_draft) = (each(99, 100), each(0, 1, 2), each(true, false))
  var busy = sample_state()
  set_additions(edit busy, "wren", earlier)
  broken = broken_from(busy, "wren", db => {
    if is_draft { post_draft(edit db, 2) } else { db.projects.put("q", new_project()) }
    set_additions(edit db, "wren", earlier + counted)
  })

  expect broken == if earlier == 99 and counted == 1 { "" } else { additions_rule }
}

test "nobody resets their count for the day, or uses up someone else's" {
  expect broken_by("wren", db => set_additions(edit db, "wren", 0)) == additions_rule
  broken = broken_by("wren", db => {
    post_draft(edit db, 2)
    set_additions(edit db, "lee", 100)
  })

  expect broken == additions_rule
}

const marks_rule =
  "reviewers change only their own marks, while the draft is open, and only the lead picks"

test "the change that sends a round can't also change a ballot" {
  broken = broken_from(settled_state(), "lee", db => {
    force_round(edit db, [cut()])
    put_ballot(edit db, disputed())
  })

  expect broken == marks_rule
}

test "only a reviewer finishes, and only the open draft" {
  (by, draft) = (each("rae", "wren", "mal"), each(1, 2))
  broken = broken_by(by, db => db.finishes.put(("p", draft, by), Moment.epoch()))
  expect broken == if by == "rae" and draft == 1 { "" } else { marks_rule }
}

// ## Secrecy

test "marking, settling and finishing change nothing that the writer can see" {
  (is_pick, leak) = (each(true, false), each("title", "name", "invitation"))
  broken = broken_by("lee", db => {
    if is_pick {
      put_ballot(edit db, Ballot { ..disputed(), pick: Pick { instruction: keep() } })
    } else {
      db.finishes.put(("p", 1, "lee"), Moment.epoch())
    }

    match leak {
      "title" => edit_project(edit db, it => { it.title = "Home page (marked)" })
      "name" => db.names.put("lee", "Lee (busy)")
      else => db.invitations.put(("p", "sam@example.com"), Invitation { inviter_id: "lee" })
    }
  })

  expect broken == "marking, settling and finishing change nothing that the writer can see"
}

// ## Activity

test "a project's start and each post say when they happened, and that never changes" {
  rule = "a project's start and each post say when they happened, and that never changes"
  started_at = each(none, some(Moment.epoch() + 1h))
  expect broken_by("wren", db => add_project(edit db, Project { ..new_project(), started_at }))
    == rule
  expect broken_by("wren", db => edit_project(edit db, it => { it.started_at = started_at }))
    == rule
  expect broken_by("wren", db => {
    post_draft(edit db, 2)
    _ = db.drafts.update(("p", 2), posted => { posted.posted_at -= 1h })
  }) == rule
}

const step_rule = "a review's last step is one that was really taken, and says who took it and when"

fn put_step(
  edit db: State,
  deed: ReviewDeed,
  reviewer_id: Str = "lee",
  draft: Int = 1,
  ago: Duration = 0s,
) {
  db.last_steps.put(("p", draft), Private("p", ReviewStep {
    deed,
    paragraph: 1,
    reviewer_id,
    at: Moment.epoch() - ago,
  }))
}

test "a review's last step says what was really done" {
  taken = each(none, some(ReviewDeed.marked), :settled, :unsettled, :finished, :resumed)
  var start = if taken == :unsettled { settled_state() } else { sample_state() }
  if taken == :resumed { start.finishes.put(("p", 1, "lee"), Moment.epoch()) }
  var remarked = disputed()
  remarked.set_mark("lee", cut())
  for told in ReviewDeed.all {
    broken = broken_from(start, "lee", db => {
      match taken {
        none => {}
        some(:marked) => put_ballot(edit db, remarked)
        some(:settled) =>
          put_ballot(edit db, Ballot { ..disputed(), pick: Pick { instruction: cut() } })
        some(:unsettled) => put_ballot(edit db, disputed())
        some(:finished) => db.finishes.put(("p", 1, "lee"), Moment.epoch())
        some(:resumed) => db.finishes.remove(("p", 1, "lee"))
      }

      put_step(edit db, told)
    })

    expect broken == if taken == told { "" } else { step_rule }
  }
}

test "a review's last step has the right person, draft and time" {
  (who, draft, ago) = (each("lee", "rae"), each(1, 2), each(0s, 1h))
  broken = broken_by("lee", db => {
    put_ballot(edit db, Ballot { ..disputed(), pick: Pick { instruction: cut() } })
    put_step(edit db, :settled, who, draft, ago)
  })

  expect broken == if who == "lee" and draft == 1 and ago == 0s { "" } else { step_rule }
}
