// Stays in view above a draft that's open, and says what stands between it and the writer.
import icons { Icon }
import widgets/dialog
import ../../src/drafts { ShownDraft }
import ../../src/projects { Overview }
import ../../src/reviews { Review }
import ./sending { EndingButtons }
import ./unsaved_words

pub view ReviewBar(project: Overview, draft: ShownDraft, review: Review) {
  live unsettled = review.paragraphs.filter(it => it.outcome is none).map(it => it.number)
  live is_finished = review.reviewers.any(it => it.id == review.my_id and it.is_finished)

  fn set_finished(is_finishing: Bool) {
    unsaved = unsaved_words.paragraphs(project.id, review)
    if is_finishing and not unsaved.is_empty() {
      if not await dialog.confirm(
        "Finish reviewing?",
        unsaved_words.warning(unsaved),
        accept: "Finish anyway",
        decline: "Go back",
      ) {
        return
      }
    }

    await Server.reviews.set_finished(project.id, draft.number, is_finishing)
  }

  <div class="card row review-bar">
    if @unsettled.is_empty() {
      <b class="status success" role="status">"No disagreements to settle"</b>
    } else {
      <b class="status warning" role="status">
        "{@unsettled.size.with_noun("disagreement", "disagreements")} to settle"
      </b>
      <div class="jumps">
        for number in @unsettled {
          <a class="badge warning" href="#paragraph-{number}" aria-label="Go to paragraph {number}">
            "¶ {number}"
          </a>
        }
      </div>
    }
    <div class="row end">
      if project.allowed.has(:decide) {
        <EndingButtons project={project} draft={draft} review={review}/>
      } else {
        <button class.primary={not @is_finished} on.click={await set_finished(not @is_finished)}>
          if @is_finished { "I have more to add" } else { "I've finished reviewing" }
        </button>
      }
    </div>
  </div>
  <div class="row muted">
    <span class="row privacy">
      <Icon name={icons.eye_off}/>"{project.writer} can't see any of these marks."
    </span>
    <div class="row end reviewers">
      for reviewer in review.reviewers {
        <span class="badge" class.success={reviewer.is_finished}>
          if reviewer.is_finished {
            "{reviewer.name} has finished"
          } else {
            "{reviewer.name} is reviewing"
          }
        </span>
      }
    </div>
  </div>
}
