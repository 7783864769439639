// What the lead has sent the writer: a round, or a draft that's sent back. Everyone sees these with
// the draft, and the writer sees them again while writing the next.
import locale
import ../../src/drafts { SentRound, ShownSendBack }
import ../../src/follow_up { FollowUp }
import ../../src/projects { Overview }
import ./allowance { price }
import ./copy_button { CopyButton }
import ./round_list { ItemRow, RoundList, Rows }

pub view RoundCard(project: Overview, round: SentRound, paragraphs: [Text]) {
  <article class="card stack">
    <div class="row">
      <hgroup>
        <h2>"Round {round.number}"</h2>
        <p>
          "Sent by {round.lead} on {locale.moment_date(round.sent_at)} · "
          if round.fee is some(fee) { "Extra, {price(fee, project.currency)}" } else { "Included" }
        </p>
      </hgroup>
      <CopyButton label="Copy the list" text={round_list.as_text(round.items)}/>
    </div>
    <RoundList items={round.items} paragraphs={paragraphs}/>
  </article>
}

pub view SentBackCard(follow_up: FollowUp, sent: ShownSendBack) {
  <article class="card stack">
    <hgroup>
      <h2>"Sent back for round {follow_up.round}"</h2>
      <p>"Sent back by {sent.lead} on {locale.moment_date(sent.sent_at)} · Free"</p>
    </hgroup>
    <Rows class="sent-back">
      for item in follow_up.items if sent.items.has(item.paragraph) {
        <ItemRow paragraph={item.paragraph} instruction={item.instruction} text={item.text}/>
      }
    </Rows>
    <p class="muted">
      "Items go by their numbers in draft {follow_up.draft}. The next draft answers round {follow_up.round} again, in full."
    </p>
  </article>
}
