// How a draft has followed its round: the writer's answers, and what's outstanding.
import ../../share/outstanding { Why }
import ../../src/answers { Reply }
import ../../src/ballot { Instruction }
import ../../src/follow_up { FollowUp, Point }
import ./instructions { VerdictLabel }
import ./round_list { ItemRow, Rows }

pub fn outstanding_in(followed: FollowUp) -> List<Point> {
  followed.points.filter(point => point.why is not none)
}

pub fn count_items(count: Int) -> Text { count.with_noun("outstanding item", "outstanding items") }

pub table explain(why: Why, is_done: Bool) -> Str {
  :declined    | _     => "The writer declined it"
  :still_there | true  => "Still there, though answered done"
  :still_there | false => "Still there"
  :missing     | _     => "Was to be kept, but is reworded or gone"
}

pub view AnswersCard(project_id: Str, followed: FollowUp) {
  live unmet = outstanding_in(followed)
  live others = followed.points.filter(it => it.why is none and it.instruction.verdict is not :keep)

  <article class="card stack">
    <hgroup>
      <h2>"Answers to round {followed.round}"</h2>
      <p>
        "Items go by their numbers in "
        <a href="/projects/{project_id}?draft={followed.draft}">"draft {followed.draft}"</a>
        ". Only the text is compared, so read each change for yourself."
      </p>
    </hgroup>
    if not @unmet.is_empty() {
      <h3>"Outstanding"</h3>
      <PointList class="outstanding" points={@unmet}/>
    }
    if not @others.is_empty() {
      <h3>"Not outstanding"</h3>
      <PointList class="answered" points={@others}/>
    }
  </article>
}

// For the dialogs that send a round or approve the copy.
pub view DroppedList(followed: FollowUp) {
  live unmet = outstanding_in(followed)

  if @unmet.is_empty() { return }
  <div class="card stack dropped">
    <hgroup>
      <h3>"{count_items(@unmet.size)} from round {followed.round}"</h3>
      <p>
        "Going on drops any that aren't asked for afresh. They go by their numbers in draft {followed.draft}."
      </p>
    </hgroup>
    <PointList points={@unmet}/>
  </div>
}

pub view PointList(points: [Point], ...Rows) {
  <Rows ...>
    for point in points {
      <ItemRow paragraph={point.paragraph} instruction={point.instruction} text={point.text}>
        <Aftermath point={point}/>
      </ItemRow>
    }
  </Rows>
}

// 200 paragraphs with the same text could each have 200 items, which would take a minute to draw.
const unfolded_count = 5

// The items that belong beside one paragraph of the new draft.
pub view PointsBeside(followed: FollowUp, number: Int, text: Str) {
  var shows_all = false
  live points = followed.points.filter(point => {
    is_named = point.reply is :done(done) and done.carried_by == number
    is_named or (point.why is not none and point.text == text)
  })

  for index, point in @points if @shows_all or index < unfolded_count {
    <div class="beside" class.unmet={point.why is not none}>
      <div class="row">
        <VerdictLabel verdict={point.instruction.verdict}/>
        <span class="muted">"Round {followed.round}, item {point.paragraph}"</span>
      </div>
      if not point.instruction.comment.is_empty() {
        <p class="comment">{point.instruction.comment}</p>
      }
      <Aftermath point={point}/>
    </div>
  }
  if not @shows_all and @points.size > unfolded_count {
    <button class="ghost small" on.click={@shows_all = true}>
      "Show all {@points.size} items for paragraph {number}"
    </button>
  }
}

pub view Aftermath(point: Point) {
  if point.instruction.verdict is not :keep { <ReplyLine reply={point.reply}/> }
  if point.why is some(why) {
    <p class="status warning why">{explain(why, is_done: point.reply is :done(_))}</p>
  }
}

view ReplyLine(reply: Reply) {
  <p class="comment reply">
    match reply {
      :unanswered => <span class="muted">"Not answered"</span>
      :declined(reason) => {
        <b>"Declined"</b>
        ": {reason}"
      }
      :done(done) => {
        <b>"Done"</b>
        if done.carried_by is some(number) { ", in paragraph {number}" }
        if not done.note.is_empty() { ": {done.note}" }
      }
    }
  </p>
}

test "a change that an earlier release's draft never answered says so" {
  point = Point {
    paragraph: 2,
    text: "Since 1949.",
    instruction: Instruction { verdict: :change, comment: "It was 1952" },
    reply: :unanswered,
    why: each(none, some(Why.still_there)),
  }

  html = Text(Aftermath.html(point).text())
  expect html.contains("Not answered") and not html.contains("answered done")
}
