// Counts a draft's outstanding items, and lets the lead send it back for them.
import icons { Icon }
import ../../src/drafts { ShownDraft }
import ../../src/projects { Overview }
import ../../src/reviews { Review }
import ./followed_items { count_items, outstanding_in }
import ./sending_back { SendBackDialog }

// `review` is this draft's, if there's one to show.
pub view OutstandingBar(project: Overview, draft: ShownDraft, review: Review?, on.show) {
  var is_asking = false
  live may_send_back = draft.is_open and project.allowed.has(:decide) and review is not none
  live count = draft.follow_up.map(follow_up => outstanding_in(follow_up).size) else 0

  follow_up = draft.follow_up else return

  if @count == 0 {
    <p class="status success">"Nothing is outstanding from round {follow_up.round}"</p>
    return
  }

  <div class="alert warning with-buttons">
    <b>"{count_items(@count)} from round {follow_up.round}"</b>
    <div class="row end">
      <button class="small" on.click={on.show()}>"See which"</button>
      if @may_send_back {
        <button class="small" on.click={@is_asking = true}>
          <Icon name={icons.undo_2}/>"Send back, free"
        </button>
      }
    </div>
  </div>
  if @is_asking and @may_send_back and review is some(shown) {
    <SendBackDialog
      project={project}
      follow_up={follow_up}
      review={shown}
      on.close={@is_asking = false}
    />
  }
}
