// The lead's buttons and dialogs for sending a round and for approving the copy. Each shows them
// what will happen before it does. Their third way to close a draft is in sending_back.stet.
import icons { Icon }
import locale
import ../../src/drafts { ShownDraft }
import ../../src/projects { Overview }
import ../../src/reviews { Review }
import ../../src/rounds
import ./allowance { price }
import ./decisions { deciding_on }
import ./ending_dialog { EndingDialog }
import ./followed_items { count_items, DroppedList, outstanding_in }
import ./round_list { ItemList, LeftOutList, RoundList }
import ./unsaved_words

type Ending = sending | approving

pub view EndingButtons(project: Overview, draft: ShownDraft, review: Review) {
  var asking: Ending? = none
  live is_settled = review.paragraphs.all(paragraph => paragraph.outcome is not none)
  live has_requests = request_count(review) > 0

  <button
    class.primary={@is_settled and not @has_requests}
    disabled={not @is_settled}
    on.click={@asking = :approving}
  >
    "Approve as it is"
  </button>
  <button
    class.primary={@has_requests}
    disabled={not (@is_settled and @has_requests)}
    on.click={@asking = :sending}
  >
    <Icon name={icons.send}/>
    "Send round {review.outgoing.number}"
  </button>
  match @asking {
    some(:sending) => <SendDialog
      project={project}
      draft={draft}
      review={review}
      is_settled={@is_settled}
      on.close={@asking = none}
    />
    some(:approving) => <ApproveDialog
      project={project}
      draft={draft}
      review={review}
      on.close={@asking = none}
    />
    none => {}
  }
}

fn request_count(review: Review) -> Int {
  review.outgoing.items.count(item => item.instruction.verdict is not :keep)
}

view SendDialog(project: Overview, draft: ShownDraft, review: Review, is_settled: Bool, on.close) {
  live outgoing = review.outgoing
  live decision = deciding_on(review.outgoing)

  <EndingDialog
    label="Check this round"
    accept="Send to {project.writer}"
    unsaved={unsaved_words.paragraphs(project.id, review)}
    is_ready={is_settled}
    on.accept={await @decision.press(seen => await Server.rounds.send(seen))}
    on.close={on.close()}
  >
    <hgroup>
      // With the focus here, a long list opens at its top.
      <h2 tabindex="-1" autofocus>"Send round {@outgoing.number}?"</h2>
      <p>"This list is all that {project.writer} will see. It can't be changed afterward."</p>
    </hgroup>
    <RoundList items={@outgoing.items} paragraphs={draft.paragraphs}/>
    <LeftOutList comments={review.left_out}/>
    if draft.follow_up is some(follow_up) { <DroppedList follow_up={follow_up}/> }
    <StillReviewing review={review}/>
    view cost() {
      <AlsoListed draft={draft} review={review}/>
      if not is_settled {
        <p class="alert danger">"A new disagreement has come in. Go back and settle it first."</p>
      }
      if @outgoing.fee is some(fee) {
        <label class="alert warning">
          <input type="checkbox" required/>
          "I accept the {price(fee, project.currency)} fee for this extra round"
        </label>
      } else {
        <p><b>"This uses an included round, which leaves {project.rounds_left - 1}."</b></p>
      }
    }
  </EndingDialog>
}

view ApproveDialog(project: Overview, draft: ShownDraft, review: Review, on.close) {
  live decision = deciding_on(review.outgoing)
  live requests = request_count(review)

  <EndingDialog
    label="Approve this draft"
    accept="Approve"
    unsaved={unsaved_words.paragraphs(project.id, review)}
    on.accept={await @decision.press(seen => await Server.rounds.approve(seen))}
    on.close={on.close()}
  >
    <hgroup>
      <h2 tabindex="-1" autofocus>"Approve draft {review.draft} as final?"</h2>
      <p>"That finishes the project, and can't be undone."</p>
    </hgroup>
    if @requests > 0 {
      <p class="alert warning">
        "{project.writer} will never see your team's {@requests.with_noun("request", "requests")} to change or cut."
      </p>
    }
    if not review.outgoing.items.is_empty() {
      <h3>"This list won't be sent"</h3>
      <ItemList items={review.outgoing.items} paragraphs={draft.paragraphs}/>
    }
    <LeftOutList comments={review.left_out}/>
    if draft.follow_up is some(follow_up) { <DroppedList follow_up={follow_up}/> }
    <StillReviewing review={review}/>
    view cost() {
      <AlsoListed draft={draft} review={review}/>
      <p><b>"This uses no round."</b></p>
    }
  </EndingDialog>
}

// The buttons can be pressed without scrolling, so this points out what may be out of sight.
view AlsoListed(draft: ShownDraft, review: Review) {
  live left_out = review.left_out.size
  live dropped = draft.follow_up.map(follow_up => outstanding_in(follow_up).size) else 0
  live counts = [
    (@left_out, @left_out.with_noun("comment that won't be sent", "comments that won't be sent")),
    (@dropped, count_items(@dropped)),
  ]
  live parts = @counts.filter(count => count.0 > 0).map(count => count.1)

  if not @parts.is_empty() {
    <p class="warning">"Also listed above: {locale.list(@parts)}."</p>
  }
}

view StillReviewing(review: Review) {
  live names = review.reviewers.filter(it => not it.is_finished).map(it => it.name)

  if not @names.is_empty() {
    <p class="alert">"Still reviewing: {locale.list(@names)}."</p>
  }
  if not review.invited.is_empty() {
    <p class="alert">"Invited, and yet to answer: {locale.list(review.invited)}."</p>
  }
}
