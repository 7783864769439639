// The part of the writer's form that answers the latest round.
import editing { Draft }
import ../../share/outstanding { PlannedItem }
import ../../src/answers { Answer, Done, Reply }
import ../../src/ballot { Verdict }
import ../../src/drafts { NewDraft, ShownDraft }
import ../../src/rounds { Item }
import ./followed_items { explain }
import ./instructions { VerdictLabel }
import ./round_list { ItemRow, Rows }

// `paragraphs` are those that the round was sent on, and `items` are just its changes and cuts.
// `answers` has the one that the form starts with for each of those.
pub data RoundToAnswer {
  number: Int,
  paragraphs: List<Text>,
  items: List<Item>,
  answers: List<Answer>,
}

// That's the latest draft's own round, or else the one that it followed, with its answers.
pub fn round_to_answer(shown: ShownDraft?) -> RoundToAnswer? {
  latest = try shown
  if latest.round is some(round) {
    items = round.items.filter(item => item.instruction.verdict is not :keep)
    answers = items.map(item => Answer { paragraph: item.paragraph })
    return RoundToAnswer { number: round.number, paragraphs: latest.paragraphs, items, answers }
  }

  follow_up = try latest.follow_up
  answered = follow_up.items.filter(item => item.instruction.verdict is not :keep)
  RoundToAnswer {
    number: follow_up.round,
    paragraphs: follow_up.items.map(item => item.text),
    items: answered.map(item => Item { paragraph: item.paragraph, instruction: item.instruction }),
    answers: answered.map(item => Answer { paragraph: item.paragraph, reply: item.reply }),
  }
}

pub fn start_answers(edit draft: Draft<NewDraft>, round: RoundToAnswer) {
  draft.round.set(round.number)
  draft.answers.set(round.answers)
}

// `paragraphs` are the new draft's, as it's typed.
pub view AnswerFields(round: RoundToAnswer, paragraphs: [Text], edit draft: Draft<NewDraft>) {
  live count = round.items.size
  live is_current = @draft.round.value() == round.number and @draft.answers.size == @count
  live unanswered = @draft.answers.count(answer => answer.reply.unanswered.is_on())

  // What was typed may date from before this round. Its copy stays, but its answers can't.
  task start_afresh {
    run while not @is_current

    start_answers(edit @draft, round)
  }

  fn mark_rest_done() {
    for index in 0..@draft.answers.size {
      if @draft.answers[index].reply.unanswered.is_on() {
        @draft.answers[index].reply.set(:done(Done {}))
      }
    }
  }

  if not @is_current { return }
  <div class="row">
    <hgroup>
      <h3>"Your answers to round {round.number}"</h3>
      <p>"{@count - @unanswered} of {@count} answered"</p>
    </hgroup>
    <button type="button" class="small end" disabled={@unanswered == 0} on.click={mark_rest_done()}>
      "Mark the rest done"
    </button>
  </div>
  <Rows class="answer-fields">
    for index, item in round.items {
      <ItemRow
        paragraph={item.paragraph}
        instruction={item.instruction}
        text={round.paragraphs[item.paragraph - 1]}
      >
        <ReplyFields item={item} paragraphs={paragraphs} reply={edit @draft.answers[index].reply}/>
      </ItemRow>
    }
  </Rows>
  <Forecast
    round={round}
    paragraphs={paragraphs}
    done={items_where(@draft, reply => reply.done.is_on())}
    declined={items_where(@draft, reply => reply.declined.is_on())}
  />
}

// This tests the reply's draft, since a case can be chosen before the rest of it is valid.
fn items_where(draft: Draft<NewDraft>, is_wanted: fn(Draft<Reply>) -> Bool) -> List<Int> {
  draft.answers.filter_map(it => if is_wanted(it.reply) { it.paragraph.value() } else { none })
}

view Forecast(round: RoundToAnswer, paragraphs: [Text], done: [Int], declined: [Int]) {
  live verdicts = List.filled_by(round.paragraphs.size, index => verdict_on(round, index + 1))
  live planned = List.filled_by(round.paragraphs.size, index => PlannedItem {
    text: round.paragraphs[index],
    plan: outstanding.plan_for(
      is_kept: @verdicts[index] is :keep,
      is_declined: declined.has(index + 1),
    ),
  })

  live whys = outstanding.find(@planned, paragraphs)
  live count = @whys.count(why => why is not none)

  <div class="alert stack forecast" class.warning={@count > 0} class.success={@count == 0}>
    <b role="status">
      if @count == 0 {
        "Nothing will be outstanding."
      } else {
        "{@count.with_noun("item", "items")} will be outstanding. That won't stop you posting."
      }
    </b>
    for index, text in round.paragraphs key index {
      why = @whys[index] else continue
      <div>
        <div class="row">
          <b class="numeral">"¶ {index + 1}"</b>
          <VerdictLabel verdict={@verdicts[index]}/>
          <p>{explain(why, is_done: done.has(index + 1))}</p>
        </div>
        <p class="excerpt">{text}</p>
      </div>
    }
  </div>
}

fn verdict_on(round: RoundToAnswer, paragraph: Int) -> Verdict {
  round.items.first_where(item => item.paragraph == paragraph)?.instruction.verdict else :keep
}

view ReplyFields(item: Item, paragraphs: [Text], edit reply: Draft<Reply>) {
  live number = item.paragraph

  // These have no <label>s, which in a round of 200 items make every keystroke slow.
  <div>
    <select aria-label="Your answer to item {@number}" value={edit @reply}>
      <option value="unanswered">"Not answered"</option>
      <option value="done">"Done"</option>
      <option value="declined">"Declined"</option>
    </select>
  </div>
  if @reply.declined.is_on() {
    <div>
      <textarea
        aria-label="Reason for declining item {@number}"
        placeholder="Why not?"
        value={edit @reply.declined}
      ></textarea>
    </div>
  }
  if @reply.done.is_on() {
    <div>
      <textarea
        aria-label="Note on item {@number}"
        placeholder="Note (optional)"
        value={edit @reply.done.note}
      ></textarea>
    </div>
    if item.instruction.verdict is :change {
      <div class="row">
        <span aria-hidden="true">"Now in paragraph (optional)"</span>
        <input
          aria-label="Now in paragraph (optional): item {@number}"
          inputmode="numeric"
          value={edit @reply.done.carried_by}
        />
      </div>
      if @reply.done.carried_by.value() is some(named) and 1 <= named <= paragraphs.size {
        <p class="muted excerpt carried">{paragraphs[named - 1]}</p>
      }
    }
  }
}
