// The ways of looking at one draft: what was sent to the writer for it, its text, how it answers
// the round before, and what's new in it.
import icons { Icon }
import locale
import extra/diff_view
import extra/prose_diff
import widgets/tabs
import widgets/toasts
import ../../src/drafts { SentRound, ShownDraft }
import ../../src/follow_up { FollowUp }
import ../../src/projects { Overview }
import ../../src/reviews { Review }
import ./allowance { price }
import ./manuscript { PlainSheet }
import ./points { AnswersCard, count_items, outstanding_in }
import ./review_sheet { ReviewSheet }
import ./round_list { RoundList }
import ./sending_back { SendBackDialog, SentBackCard }

type Pane = round | sent_back | text | answers | changes

fn panes_of(draft: ShownDraft) -> List<Pane> {
  Pane.all.filter(pane => match pane {
    :round => draft.round is not none
    :sent_back => draft.send_back is not none
    :text => true
    :answers => draft.follow_up is not none
    :changes => draft.number > 1
  })
}

// `review` is none for the writer.
pub view DraftPanes(project: Overview, draft: ShownDraft, review: Review?) {
  var chosen: Pane? = none
  live panes = panes_of(draft)
  live selected = @chosen else @panes[0]
  live may_send_back =
    draft.is_open and project.allowed.has(:decide) and review?.draft == draft.number

  if draft.follow_up is some(followed) {
    <OutstandingBar
      project={project}
      followed={followed}
      review={if @may_send_back { review } else { none }}
      on.show={@chosen = :answers}
    />
  }
  <tabs.Tabs
    id="panes"
    aria-label="Views of this draft"
    hidden={@panes.size == 1}
    items={@panes}
    selected={@selected}
    on.select={@chosen = value}
  >
    view label(pane) {
      match pane {
        :round => "Instructions"
        :sent_back => "Sent back"
        :text if review is none => "Full text"
        :text => "Text and marks"
        :answers => "Answers"
        :changes => "Changes since draft {draft.number - 1}"
      }
    }
  </tabs.Tabs>
  <tabs.Panel id="panes" class="stack">
    // This is hidden and not removed, since it may hold comments that are being typed.
    if review is some(marked) and marked.draft == draft.number {
      <div class="stack" hidden={@selected is not :text}>
        <ReviewSheet project={project} draft={draft} review={marked}/>
      </div>
    }
    match @selected {
      :round if draft.round is some(round) => <RoundCard
        project={project}
        round={round}
        paragraphs={draft.paragraphs}
      />
      :sent_back
        if (draft.follow_up, draft.send_back) is (some(followed), some(sent)) => <SentBackCard
          followed={followed}
          sent={sent}
        />
      :answers if draft.follow_up is some(followed) => <AnswersCard
        project_id={project.id}
        followed={followed}
      />
      :changes => <diff_view.Prose
        class="card changes"
        before={as_prose(draft.previous)}
        after={as_prose(draft.paragraphs)}
        whole_text={true}
      />
      :text if review?.draft == draft.number => {}
      else => <PlainSheet paragraphs={draft.paragraphs}/>
    }
    if @selected is :changes {
      <p>
        <a href="/projects/{project.id}?draft={draft.number - 1}">
          "Look back at draft {draft.number - 1}"
        </a>
      </p>
    }
  </tabs.Panel>
}

// `review` is none unless this person may send the draft back.
view OutstandingBar(project: Overview, followed: FollowUp, review: Review?, on.show) {
  var is_asking = false
  live count = outstanding_in(followed).size

  if @count == 0 {
    <p class="status success">"Nothing is outstanding from round {followed.round}"</p>
    return
  }

  <div class="alert warning with-buttons">
    <b>"{count_items(@count)} from round {followed.round}"</b>
    <div class="row end">
      <button class="small" on.click={on.show()}>"See which"</button>
      if review is not none {
        <button class="small" on.click={@is_asking = true}>
          <Icon name={icons.undo_2}/>"Send back, free"
        </button>
      }
    </div>
  </div>
  if @is_asking and review is some(shown) {
    <SendBackDialog
      project={project}
      followed={followed}
      review={shown}
      on.close={@is_asking = false}
    />
  }
}

fn as_prose(paragraphs: [Text]) -> List<prose_diff.Paragraph> {
  paragraphs.map(text => prose_diff.Paragraph { spans: [prose_diff.Span { text }] })
}

pub view RoundCard(project: Overview, round: SentRound, paragraphs: [Text]) {
  <article class="card stack">
    <div class="row">
      <hgroup>
        <h2>"Round {round.number}"</h2>
        <p>
          "Sent by {round.lead} on {locale.moment_date(round.sent_at)} · "
          if round.fee is some(fee) { "Extra, {price(fee, project.currency)}" } else { "Included" }
        </p>
      </hgroup>
      <CopyButton label="Copy the list" text={round_list.as_text(round.items)}/>
    </div>
    <RoundList items={round.items} paragraphs={paragraphs}/>
  </article>
}

pub view CopyButton(label: Str, text: Str) {
  fn copy_text() {
    if await Clipboard.write(text) {
      toasts.show("Copied", kind: :success)
    } else {
      toasts.show("Your browser didn't allow copying.", kind: :error)
    }
  }

  <button class="small end" on.click={await copy_text()}>
    <Icon name={icons.clipboard}/>{label}
  </button>
}
