// Where the writer pastes or revises a draft, and sees how it will be numbered.
import drafts as kept_drafts
import editing { Draft }
import router
import ../../share/paragraphs
import ../../src/drafts { NewDraft }
import ../../src/projects { Overview }
import ./answer_fields { AnswerFields, round_to_answer, RoundToAnswer, start_answers }
import ./decisions { deciding_on }
import ./layout { Field }
import ./manuscript { PlainSheet }
import ./project_layout { ProjectLayout }
import ./sent_cards { RoundCard, SentBackCard }

view WriteScreen(id: Text) at "/projects/{id}/write" in ProjectLayout {
  live project = await Server.projects.get(id)
  live latest = await Server.drafts.get(id, none)

  if not @project.allowed.has(:post_draft) {
    <p class="alert">"Only {@project.writer} can post a draft."</p>
  } else if @project.progress.stage is :approved {
    <p class="alert">"This copy has been approved, so it takes no more drafts."</p>
  } else {
    <Editor
      project={@project}
      last_text={(@latest?.paragraphs else []).join("\n\n")}
      to_answer={round_to_answer(@latest)}
    >
      if @latest is some(latest) and latest.round is some(round) {
        <RoundCard project={@project} round={round} paragraphs={latest.paragraphs}/>
      }
      if (@latest?.follow_up, @latest?.send_back) is (some(follow_up), some(sent)) {
        <SentBackCard follow_up={follow_up} sent={sent}/>
      }
    </Editor>
  }
}

// `children` goes beside the form, above the preview.
view Editor(project: Overview, last_text: Str, to_answer: RoundToAnswer?, children: view()) {
  var draft = Draft<NewDraft>.blank().preset((edit new) => {
    new.text.set(last_text)
    if to_answer is some(round) { start_answers(edit new, round) }
  })

  live decision = deciding_on(project.progress)
  live number = project.progress.draft + 1
  live preview = paragraphs.split(@draft.text.text())

  <div class="columns top" style.--column-width="22rem">
    <form
      edits={edit @draft}
      key={project.id}
      on.submit={
        await Server.drafts.post(project.id, @decision.seen_or_stop(), form) catch error {
          await @decision.refuse(error)
        }

        router.push("/projects/{project.id}")
      }
    >
      <h2>"Draft {@number}"</h2>
      <kept_drafts.Autosave name="next draft"/>
      if project.progress.stage is :reviewing {
        <p class="alert warning">
          "Draft {@number - 1} is still in review. Replacing it uses no round, but the reviewers will have to mark the new one afresh."
        </p>
      }
      <div>
        <label>
          "Copy"
          <textarea
            class="copy-field"
            value={edit @draft.text}
            placeholder="Leave a blank line between paragraphs."
            required
          ></textarea>
        </label>
      </div>
      if to_answer is some(round) {
        <AnswerFields round={round} paragraphs={@preview} draft={edit @draft}/>
      }
      <div>
        <label>
          "Note to the reviewers (optional)" <textarea value={edit @draft.note}></textarea>
        </label>
      </div>
      <Field label="Feedback due (optional)" type="date" value={edit @draft.due}/>
      <footer><button class="primary">"Post draft {@number}"</button></footer>
    </form>
    <div class="stack">
      children()
      <h2>"How it will be numbered"</h2>
      if @preview.is_empty() {
        <p class="empty">"Your paragraphs will appear here."</p>
      } else {
        <PlainSheet paragraphs={@preview}/>
      }
    </div>
  </div>
}
