// The ways of looking at one draft: what was sent to the writer for it, its text, how it answers
// the round before, and what's new in it.
import extra/diff_view
import extra/prose_diff
import widgets/tabs
import ../../src/drafts { ShownDraft }
import ../../src/projects { Overview }
import ../../src/reviews { Review }
import ./followed_items { AnswersCard }
import ./manuscript { PlainSheet }
import ./outstanding_bar { OutstandingBar }
import ./review_sheet { ReviewSheet }
import ./sent_cards { RoundCard, SentBackCard }

type Pane = round | sent_back | text | answers | changes

fn panes_of(draft: ShownDraft) -> List<Pane> {
  Pane.all.filter(pane => match pane {
    :round => draft.round is not none
    :sent_back => draft.send_back is not none
    :text => true
    :answers => draft.follow_up is not none
    :changes => draft.number > 1
  })
}

// `review` is this draft's, if there's one to show.
pub view DraftPanes(project: Overview, draft: ShownDraft, review: Review?) {
  var chosen: Pane? = none
  live panes = panes_of(draft)
  live selected = @chosen else @panes[0]

  <OutstandingBar project={project} draft={draft} review={review} on.show={@chosen = :answers}/>
  <tabs.Tabs
    id="panes"
    aria-label="Views of this draft"
    hidden={@panes.size == 1}
    items={@panes}
    selected={@selected}
    on.select={@chosen = value}
  >
    view label(pane) {
      match pane {
        :round => "Instructions"
        :sent_back => "Sent back"
        :text if project.role is :writer => "Full text"
        :text => "Text and marks"
        :answers => "Answers"
        :changes => "Changes since draft {draft.number - 1}"
      }
    }
  </tabs.Tabs>
  <tabs.Panel id="panes" class="stack">
    if review is some(marked) {
      // This is hidden and not removed, since it may hold comments that are being typed.
      <div class="stack" hidden={@selected is not :text}>
        <ReviewSheet project={project} draft={draft} review={marked}/>
      </div>
    } else if @selected is :text {
      <PlainSheet paragraphs={draft.paragraphs}/>
    }
    if @selected is :round and draft.round is some(round) {
      <RoundCard project={project} round={round} paragraphs={draft.paragraphs}/>
    }
    if draft.follow_up is some(follow_up) {
      if @selected is :sent_back and draft.send_back is some(sent) {
        <SentBackCard follow_up={follow_up} sent={sent}/>
      }
      if @selected is :answers {
        <AnswersCard project_id={project.id} follow_up={follow_up}/>
      }
    }
    if @selected is :changes { <Changes project_id={project.id} draft={draft}/> }
  </tabs.Panel>
}

view Changes(project_id: Str, draft: ShownDraft) {
  <diff_view.Prose
    class="card changes"
    before={as_prose(draft.previous)}
    after={as_prose(draft.paragraphs)}
    whole_text={true}
  />
  <p>
    <a href="/projects/{project_id}?draft={draft.number - 1}">
      "Look back at draft {draft.number - 1}"
    </a>
  </p>
}

fn as_prose(paragraphs: [Text]) -> List<prose_diff.Paragraph> {
  paragraphs.map(text => prose_diff.Paragraph { spans: [prose_diff.Span { text }] })
}
