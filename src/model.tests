// Plays generated reviews on the server and on a plain model of NOTES.md, and compares what the
// lead and the writer are told after each step. The model calls none of the server's logic.
import calls { Edit }
import server/scenarios { checkpoint, move_clock, TestClient }
import ./activity { Deed }
import ./answers { Answer, declined, done }
import ./ballot { change, cut, Instruction, keep }
import ./cast { Cast, mail_to, with_team }
import ./history
import ./main { play }
import ./projects
import ./reviews
import ./rounds { Item }
import ./terms { Terms }

// With so few things to say, marks often agree with each other and with the pick.
type Opinion = fine | lovely | typo | warmer | shorter | dull

table Opinion.instruction(self) -> Instruction {
  :fine    => keep()
  :lovely  => keep("Lovely")
  :typo    => keep("But fix the typo")
  :warmer  => change("Warmer")
  :shorter => change("Shorter")
  :dull    => cut("Dull")
}

fn Opinion.is_keep(self) -> Bool { self is :fine | :lovely | :typo }

type Person = lee | rae | sam

type Step =
  | mark(Person, Opinion)
  | unmark(Person)
  | settle(Opinion?)
  | finish(Person, is_finished: Bool)
  | send
  | send_back
  | post
  | revise(is_declined: Bool)
  | add_round

// `post` repeats the last draft's text and `revise` rewords it, and each answers any round.
// Approving ends everything, so it's tried once, after the steps. These are too few to add rounds
// beyond the limit of 20.
type Steps = List<Step> where it.size <= 19

// The review of a draft that has one paragraph.
data ModelReview {
  marks: List<Opinion?> = [none, none, none],
  marking_order: List<Person> = [],
  finished: List<Bool> = [false, false, false],
  pick: Opinion? = none,
  is_pick_stale: Bool = false,
  sent: Opinion? = none,
  is_declined: Bool = false,
  is_outstanding: Bool = false,
  is_sent_back: Bool = false,
  is_approved: Bool = false,
}

fn ModelReview.is_open(self) -> Bool { @sent is none and not @is_sent_back and not @is_approved }

fn ModelReview.outcome(self) -> Opinion? {
  said = @marking_order.filter_map(person => @marks[Int(person)])
  first = said.first_where(opinion => opinion is not :fine) else :fine
  is_agreed = said.all(opinion => opinion == first) or said.all(opinion => opinion.is_keep())
  agreed = if is_agreed { some(first) } else { none }
  if @pick is none { return agreed }
  if @is_pick_stale and agreed != @pick { none } else { @pick }
}

fn ModelReview.is_overruled(self, opinion: Opinion) -> Bool {
  sent = @outcome() else return false
  opinion != sent and not (opinion.is_keep() and sent.is_keep())
}

fn ModelReview.left_out(self) -> List<(Text, Instruction)> {
  sent = @outcome() else return []
  @marking_order.filter_map(person => {
    opinion = try @marks[Int(person)]
    if opinion is :fine or opinion == sent or @is_overruled(opinion) { return none }
    (Text(person.name), opinion.instruction())
  })
}

// `minute` counts from 9:00, and each step takes one.
data Happening { name: Text, deed: Deed, minute: Int }

// `charges` says, for each round that was sent, whether it had a fee. `wording` numbers the latest
// draft's text, and `asked_about` is the wording that the latest round was sent on.
data Model {
  review: ModelReview = ModelReview {},
  rounds_left: Int,
  charges: List<Bool> = [],
  send_backs: Int = 0,
  wording: Int = 0,
  asked_about: Int? = none,
  draft: Int = 1,
  minute: Int = 0,
  diary: List<Happening> = [Happening { name: "wren", deed: :posted(1), minute: 0 }],
}

fn Model.write_down(edit self, name: Str, take deed: Deed) {
  @diary.push(Happening { name, deed, minute: @minute })
}

// Who would be doing what, or none if that step isn't activity or would change nothing.
fn Model.activity_of(self, step: Step) -> (Text, Deed)? {
  match step {
    :mark(person, opinion) if @review.marks[Int(person)] != opinion =>
      (person.name, :reviewed(@draft, :marked))
    :unmark(person) if @review.marks[Int(person)] is not none =>
      (person.name, :reviewed(@draft, :marked))
    :settle(none) if @review.pick is not none => ("lee", :reviewed(@draft, :unsettled))
    :settle(some(pick)) if @review.pick != pick or @review.is_pick_stale =>
      ("lee", :reviewed(@draft, :settled))
    :finish(person, is_finished) if @review.finished[Int(person)] != is_finished =>
      (person.name, :reviewed(@draft, if is_finished { :finished } else { :resumed }))
    :send => ("lee", :sent(@charges.size + 1))
    :send_back => ("lee", :sent_back(@draft))
    :post | :revise(_) => ("wren", :posted(@draft + 1))
    else => none
  }
}

// Returns whether the step is allowed.
fn Model.apply(edit self, step: Step) -> Bool {
  if not @review.is_open() and step is not :post | :revise(_) | :add_round { return false }
  activity = @activity_of(step)
  match step {
    :mark(person, opinion) => @review.set_mark(person, opinion)
    :unmark(person) => @review.set_mark(person, none)
    :settle(pick) => @review = ModelReview { ..@review, pick, is_pick_stale: false }
    :finish(person, is_finished) => @review.finished[Int(person)] = is_finished
    :send => {
      if (@review.outcome() else :fine).is_keep() { return false }
      @review.sent = @review.outcome()
      @asked_about = @wording
      @charges.push(@rounds_left == 0)
      if @rounds_left > 0 { @rounds_left -= 1 }
    }
    :send_back => {
      if not @review.is_outstanding { return false }
      @review.is_sent_back = true
      @send_backs += 1
    }
    :post => @review = ModelReview { is_outstanding: @asked_about == @wording }
    :revise(is_declined) => {
      @wording += 1
      is_refused = is_declined and @asked_about is not none
      @review = ModelReview { is_declined: is_refused, is_outstanding: is_refused }
    }
    :add_round => @rounds_left += 1
  }

  if step is :post | :revise(_) { @draft += 1 }
  if activity is some((name, deed)) { @write_down(name, deed) }
  true
}

fn ModelReview.set_mark(edit self, person: Person, mark: Opinion?) {
  if mark != @marks[Int(person)] and mark != @pick { @is_pick_stale = true }
  @marks[Int(person)] = mark
  if not @marking_order.has(person) { @marking_order.push(person) }
  if mark is none { @marking_order.retain(other => other != person) }
}

// Returns whether the server allowed the step. A broken rule's 500 doesn't count as a refusal.
fn perform(cast: Cast, step: Step, model: Model) -> Bool {
  people = [copy cast.lee, copy cast.rae, copy cast.sam]
  reply = match step {
    :mark(person, opinion) =>
      people[Int(person)].post_call(cast.marking(people[Int(person)], 1, opinion.instruction()))
    :unmark(person) => people[Int(person)].post_call(cast.marking(people[Int(person)], 1, none))
    :settle(pick) => cast.lee.post_call(cast.settling(1, pick.map(it => it.instruction())))
    :finish(person, is_finished) => people[Int(person)].post_call(
      Server.reviews.set_finished(cast.id, cast.place(1).draft, is_finished)
    )
    :send => cast.lee.post_call(cast.sending())
    :send_back => cast.lee.post_call(cast.sending_back([1]))
    :post | :revise(_) => {
      answer = if model.review.is_declined { declined(1, "No") } else { done(1) }
      given: List<Answer> = if model.asked_about is none { [] } else { [answer] }
      cast.wren.post_call(cast.answering("Anvils {model.wording}.", given))
    }
    :add_round => {
      terms = cast.wren.send(Server.projects.get(cast.id)).terms
      better = Terms { ..terms, included_rounds: terms.included_rounds + 1 }
      cast.wren.post_call(Server.projects.change_terms(cast.id, Edit.of(terms, better)))
    }
  }

  expect reply.status() is 200 | 400
  reply.status() == 200
}

fn expect_same(cast: Cast, model: Model) {
  review = cast.lee.send(Server.reviews.get(cast.id, none)) else panic("Lee is a reviewer")
  paragraph = review.paragraphs[0]
  expect paragraph.outcome == model.review.outcome().map(it => it.instruction())
  for index, name in ["Lee", "Rae", "Sam"] {
    shown = paragraph.debate.marks.first_where(mark => mark.reviewer == name)
    expect shown?.instruction == model.review.marks[index].map(it => it.instruction())
    expect shown?.is_overruled == model.review.marks[index].map(it => model.review.is_overruled(it))
  }

  expect review.reviewers.map(it => it.is_finished) == model.review.finished[1..]
  expect review.left_out.map(it => (it.author.lower_ascii(), it.instruction))
    == model.review.left_out()

  draft = cast.draft()
  expect (draft.follow_up?.items[0].why is not none) == model.review.is_outstanding
  expect draft.is_open == model.review.is_open()
  expect (draft.send_back is not none) == model.review.is_sent_back

  list = draft.round?.items
  if model.review.sent is some(sent) {
    expect list == [Item { paragraph: 1, instruction: sent.instruction() }]
  } else {
    expect list is none
  }

  expect cast.wren.send(Server.projects.list())[0].rounds_left == model.rounds_left
  expect latest_for(cast.lee) == model.diary.last()
  expect latest_for(cast.wren) == model.diary.last_where(it => it.deed is not :reviewed(_, _))
  entries = cast.wren.send(Server.history.get(cast.id))
  expect entries.filter(it => it.fate is :sent).map(it => it.fee is not none) == model.charges
  expect entries.count(it => it.fate is :sent_back) == model.send_backs
}

fn latest_for(person: TestClient) -> Happening? {
  shown = try person.send(Server.projects.list())[0].activity
  Happening {
    name: shown.name.lower_ascii(),
    deed: shown.deed,
    minute: shown.at.seconds() / 60 % 60,
  }
}

fn next_minute(edit model: Model) {
  move_clock(Clock.now().round_down(1m) + 1m - Clock.now())
  model.minute += 1
}

// The marks, the picks and the finishes have no say in it.
fn writers_mail(cast: Cast, model: Model) -> List<List<Text>> {
  link: Text = "https://app.example/projects/{cast.id}"
  sent: List<Text> = [
    "You have a round of revisions",
    "Lee has sent a round of revisions for “Home page”.",
    link,
  ]
  approved: List<Text> = ["Your copy has been approved", "Lee has approved “Home page”.", link]
  sent_back: List<Text> = [
    "Your draft has been sent back",
    "Lee has sent back a draft of “Home page”.",
    link,
  ]
  List.filled(model.charges.size, sent)
    + List.filled(if model.review.is_approved { 1 } else { 0 }, approved)
    + List.filled(model.send_backs, sent_back)
}

fn play_both(steps: [Step]) {
  play(() => {
    cast = with_team(included_rounds: 1)
    var model = Model { rounds_left: 1 }
    since = checkpoint()
    cast.wren.send(cast.posting("Anvils 0."))
    for step in steps {
      next_minute(edit model)
      is_allowed = model.apply(step)
      expect perform(cast, step, model) == is_allowed
      expect_same(cast, model)
    }

    next_minute(edit model)
    may_approve = model.review.is_open() and model.review.outcome() is not none
    expect cast.lee.post_call(cast.approving()).status() == if may_approve { 200 } else { 400 }
    model.review.is_approved = may_approve
    if may_approve { model.write_down("lee", :approved(model.draft)) }
    expect_same(cast, model)
    expect mail_to(since, "wren").sorted() == writers_mail(cast, model)
  })
}

test "the server agrees with a plain model of a review" (steps: Steps) with scenarios {
  set_time_limit(5m)
  play_both(steps)
}

// Generated steps seldom get as far as an extra round.
test "they agree through a reopened pick, an extra round and an added one" with scenarios {
  disputed: List<Step> = [:mark(:rae, :warmer), :mark(:sam, :dull), :finish(:rae, true), :send]
  reopened: List<Step> = [:settle(:warmer), :unmark(:rae), :send, :settle(:shorter), :send, :send]
  next_round: List<Step> = [:post, :mark(:lee, :dull), :send]
  play_both(disputed + reopened + next_round + [Step.add_round] + next_round)
}

test "they agree on what's left out, as a pick is made and goes out of date" with scenarios {
  agreed: List<Step> = [:mark(:lee, :fine), :mark(:sam, :lovely), :mark(:rae, :typo)]
  picked: List<Step> = [:settle(:lovely), :mark(:lee, :lovely), :unmark(:lee), :unmark(:sam)]
  play_both(agreed + picked)
}

test "they agree that renewing a pick is activity only if it was out of date" with scenarios {
  play_both([:settle(none), :settle(:dull), :settle(:dull), :mark(:rae, :fine), :settle(:dull)])
}

test "they agree on which drafts can be sent back, and on the round that follows" with scenarios {
  round: List<Step> = [:send_back, :mark(:rae, :dull), :send, :send_back]
  careless: List<Step> = [
    :post, :mark(:rae, :dull), :mark(:sam, :fine), :send_back, :send_back, :send,
  ]
  reworded: List<Step> = [:revise(true), :send_back, :revise(false)]
  play_both(round + careless + reworded + round + careless)
}
