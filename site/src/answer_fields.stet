// The part of the writer's form that answers the latest round.
import editing { Draft }
import ../../share/outstanding { Plan, PlannedItem }
import ../../src/answers { Answer, Done, Reply }
import ../../src/ballot { Instruction }
import ../../src/drafts { NewDraft, ShownDraft }
import ../../src/follow_up { FollowedItem, FollowUp }
import ./instructions { VerdictLabel }
import ./followed_items { explain }
import ./round_list { ItemRow, Rows }

// The round that the next draft answers, with any answers that the latest draft gave it.
pub fn to_answer(shown: ShownDraft?) -> FollowUp? {
  latest = try shown
  round = latest.round else return latest.follow_up
  items = List.filled_by(latest.paragraphs.size, index => FollowedItem {
    paragraph: index + 1,
    text: latest.paragraphs[index],
    instruction: round.items.first_where(item => item.paragraph == index + 1)?.instruction
      else Instruction { verdict: :keep },
    reply: :unanswered,
    why: none,
  })

  FollowUp { round: round.number, draft: latest.number, items }
}

fn requests(asked: FollowUp) -> List<FollowedItem> {
  asked.items.filter(item => item.instruction.verdict is not :keep)
}

pub fn start_answers(edit draft: Draft<NewDraft>, asked: FollowUp) {
  draft.round.set(asked.round)
  draft.answers.set(requests(asked).map(it => Answer { paragraph: it.paragraph, reply: it.reply }))
}

// `paragraphs` are the new draft's, as it's typed.
pub view AnswerFields(asked: FollowUp, paragraphs: [Text], edit draft: Draft<NewDraft>) {
  live items = requests(asked)
  live is_current = @draft.round.value() == asked.round and @draft.answers.size == @items.size
  live unanswered = chosen(@draft, "unanswered").size

  // What was typed may date from before this round. Its copy stays, but its answers can't.
  task start_afresh {
    run while not @is_current

    start_answers(edit @draft, asked)
  }

  fn mark_rest_done() {
    for index in 0..@draft.answers.size {
      if @draft.answers[index].reply.text() == "unanswered" {
        @draft.answers[index].reply.set(:done(Done {}))
      }
    }
  }

  if not @is_current { return }
  <div class="row">
    <hgroup>
      <h3>"Your answers to round {asked.round}"</h3>
      <p>"{@items.size - @unanswered} of {@items.size} answered"</p>
    </hgroup>
    <button type="button" class="small end" disabled={@unanswered == 0} on.click={mark_rest_done()}>
      "Mark the rest done"
    </button>
  </div>
  <Rows class="answer-fields">
    for index, item in @items {
      <ItemRow paragraph={item.paragraph} instruction={item.instruction} text={item.text}>
        <ReplyFields item={item} paragraphs={paragraphs} reply={edit @draft.answers[index].reply}/>
      </ItemRow>
    }
  </Rows>
  <Forecast
    asked={asked}
    paragraphs={paragraphs}
    done={chosen(@draft, "done")}
    declined={chosen(@draft, "declined")}
  />
}

// The items whose answer is that case of Reply, whether or not the rest of it is valid yet.
fn chosen(draft: Draft<NewDraft>, name: Str) -> List<Int> {
  draft.answers.filter_map(it => if it.reply.text() == name { it.paragraph.value() } else { none })
}

view Forecast(asked: FollowUp, paragraphs: [Text], done: [Int], declined: [Int]) {
  live planned = asked.items.map(item => PlannedItem {
    text: item.text,
    plan: plan(item.instruction.verdict is :keep, declined.has(item.paragraph)),
  })

  live whys = outstanding.find(@planned, paragraphs)
  live count = @whys.count(why => why is not none)

  <div class="alert stack forecast" class.warning={@count > 0} class.success={@count == 0}>
    <b role="status">
      if @count == 0 {
        "Nothing will be outstanding."
      } else {
        "{@count.with_noun("item", "items")} will be outstanding. That won't stop you posting."
      }
    </b>
    for index, item in asked.items {
      why = @whys[index] else continue
      <div>
        <div class="row">
          <b class="numeral">"¶ {item.paragraph}"</b>
          <VerdictLabel verdict={item.instruction.verdict}/>
          <p>{explain(why, is_done: done.has(item.paragraph))}</p>
        </div>
        <p class="excerpt">{item.text}</p>
      </div>
    }
  </div>
}

table plan(is_kept: Bool, is_declined: Bool) -> Plan {
  true  | _     => :stay
  false | true  => :declined
  false | false => :go
}

view ReplyFields(item: FollowedItem, paragraphs: [Text], edit reply: Draft<Reply>) {
  live number = item.paragraph

  // These have no <label>s, which in a round of 200 items make every keystroke slow.
  <div>
    <select aria-label="Your answer to item {@number}" value={edit @reply}>
      <option value="unanswered">"Not answered"</option>
      <option value="done">"Done"</option>
      <option value="declined">"Declined"</option>
    </select>
  </div>
  if @reply.declined.is_on() {
    <div>
      <textarea
        aria-label="Reason for declining item {@number}"
        placeholder="Why not?"
        value={edit @reply.declined}
      ></textarea>
    </div>
  }
  if @reply.done.is_on() {
    <div>
      <textarea
        aria-label="Note on item {@number}"
        placeholder="Note (optional)"
        value={edit @reply.done.note}
      ></textarea>
    </div>
    if item.instruction.verdict is :change {
      <div class="row">
        <span aria-hidden="true">"Now in paragraph (optional)"</span>
        <input
          aria-label="Now in paragraph (optional): item {@number}"
          inputmode="numeric"
          value={edit @reply.done.carried_by}
        />
      </div>
      if @reply.done.carried_by.value() is some(named) and 1 <= named <= paragraphs.size {
        <p class="muted excerpt carried">{paragraphs[named - 1]}</p>
      }
    }
  }
}
