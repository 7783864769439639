// How a draft has followed its round: the writer's answers, and what's outstanding.
import ../../share/outstanding { Why }
import ../../src/answers { Reply }
import ../../src/ballot { Instruction }
import ../../src/follow_up { FollowedItem, FollowUp }
import ./instructions { VerdictLabel }
import ./round_list { ItemRow, Rows }

pub fn outstanding_in(follow_up: FollowUp) -> List<FollowedItem> {
  follow_up.items.filter(item => item.why is not none)
}

pub fn count_items(count: Int) -> Text { count.with_noun("outstanding item", "outstanding items") }

pub table explain(why: Why, is_done: Bool) -> Str {
  :declined    | _     => "The writer declined it"
  :still_there | true  => "Still there, though answered done"
  :still_there | false => "Still there"
  :missing     | _     => "Was to be kept, but is reworded or gone"
}

pub view AnswersCard(project_id: Str, follow_up: FollowUp) {
  live unmet = outstanding_in(follow_up)
  live others = follow_up.items.filter(it => it.why is none and it.instruction.verdict is not :keep)

  <article class="card stack">
    <hgroup>
      <h2>"Answers to round {follow_up.round}"</h2>
      <p>
        "Items go by their numbers in "
        <a href="/projects/{project_id}?draft={follow_up.draft}">"draft {follow_up.draft}"</a>
        ". Only the text is compared, so read each change for yourself."
      </p>
    </hgroup>
    if not @unmet.is_empty() {
      <h3>"Outstanding"</h3>
      <FollowedList class="outstanding" items={@unmet}/>
    }
    if not @others.is_empty() {
      <h3>"Not outstanding"</h3>
      <FollowedList class="answered" items={@others}/>
    }
  </article>
}

// For the dialogs that send a round or approve the copy.
pub view DroppedList(follow_up: FollowUp) {
  live unmet = outstanding_in(follow_up)

  if @unmet.is_empty() { return }
  <div class="card stack dropped">
    <hgroup>
      <h3>"{count_items(@unmet.size)} from round {follow_up.round}"</h3>
      <p>
        "Going on drops any that aren't asked for afresh. They go by their numbers in draft {follow_up.draft}."
      </p>
    </hgroup>
    <FollowedList items={@unmet}/>
  </div>
}

pub view FollowedList(items: [FollowedItem], ...Rows) {
  <Rows ...>
    for item in items {
      <ItemRow paragraph={item.paragraph} instruction={item.instruction} text={item.text}>
        <AnswerAndStatus item={item}/>
      </ItemRow>
    }
  </Rows>
}

// 200 paragraphs with the same text could each have 200 items, which would take a minute to draw.
const unfolded_count = 5

// The items that belong beside one paragraph of the new draft.
pub view ItemsBeside(follow_up: FollowUp, number: Int, text: Str) {
  var shows_all = false
  live items = follow_up.items.filter(item => {
    is_named = item.reply is :done(done) and done.carried_by == number
    is_named or (item.why is not none and item.text == text)
  })

  for index, item in @items if @shows_all or index < unfolded_count {
    <div class="beside" class.unmet={item.why is not none}>
      <div class="row">
        <VerdictLabel verdict={item.instruction.verdict}/>
        <span class="muted">"Round {follow_up.round}, item {item.paragraph}"</span>
      </div>
      if not item.instruction.comment.is_empty() {
        <p class="comment">{item.instruction.comment}</p>
      }
      <AnswerAndStatus item={item}/>
    </div>
  }
  if not @shows_all and @items.size > unfolded_count {
    <button class="ghost small" on.click={@shows_all = true}>
      "Show all {@items.size} items for paragraph {number}"
    </button>
  }
}

// The writer's answer to an item, and why it's outstanding if it is.
pub view AnswerAndStatus(item: FollowedItem) {
  if item.instruction.verdict is not :keep { <ReplyLine reply={item.reply}/> }
  if item.why is some(why) {
    <p class="status warning why">{explain(why, is_done: item.reply is :done(_))}</p>
  }
}

view ReplyLine(reply: Reply) {
  <p class="comment reply">
    match reply {
      :unanswered => <span class="muted">"Not answered"</span>
      :declined(reason) => {
        <b>"Declined"</b>
        ": {reason}"
      }
      :done(done) => {
        <b>"Done"</b>
        if done.carried_by is some(number) { ", in paragraph {number}" }
        if not done.note.is_empty() { ": {done.note}" }
      }
    }
  </p>
}

test "a change that an earlier release's draft never answered says so" {
  item = FollowedItem {
    paragraph: 2,
    text: "Since 1949.",
    instruction: Instruction { verdict: :change, comment: "It was 1952" },
    reply: :unanswered,
    why: each(none, some(Why.still_there)),
  }

  html = Text(AnswerAndStatus.html(item).text())
  expect html.contains("Not answered") and not html.contains("answered done")
}
