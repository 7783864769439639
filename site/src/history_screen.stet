// The account of a project's rounds and fees, which is the same for everyone on it.
import editing { Draft }
import locale
import extra/data_table
import widgets/toasts
import ../../src/history { Entry }
import ../../src/projects { Overview }
import ./allowance { price }
import ./layout { Field }
import ./project_layout { ProjectLayout }

view HistoryScreen(id: Text) at "/projects/{id}/rounds" in ProjectLayout {
  live project = await Server.projects.get(id)
  live entries = await Server.history.get(id)
  live fees = @entries.filter_map(entry => entry.fee)

  <dl class="stats">
    <div><dt>"Rounds sent"</dt><dd>{@entries.count(entry => entry.fate is :sent)}</dd></div>
    <div><dt>"Included rounds left"</dt><dd>{@project.rounds_left}</dd></div>
    <div><dt>"Extra rounds"</dt><dd>{@fees.size}</dd></div>
    <div>
      <dt>"Extra fees so far"</dt><dd>{price(@fees.sum(fee => fee), @project.currency)}</dd>
    </div>
  </dl>
  <HistoryTable project={@project} entries={@entries}/>
  if @project.allowed.has(:change_terms) and @project.progress.stage is not :approved {
    <TermsForm project={@project}/>
  }
}

view HistoryTable(project: Overview, entries: List<Entry>) {
  live columns = [
    data_table.column("link", "Draft", has_data: false),
    data_table.column("posted_at", "Posted"),
    data_table.column("fate", "Outcome", sortable: false),
    data_table.column("changes", "Changes"),
    data_table.column("cuts", "Cuts"),
    data_table.column("fee", "Cost", numeric: true),
  ]
  live table =
    data_table.table(entries, entry => "{entry.draft}", @columns, default_sort: "posted_at")

  <data_table.Table
    table={@table}
    label="Drafts and rounds"
    empty="No drafts have been posted yet."
  >
    view cell(entry, field) {
      match field {
        "link" => <a class="row-link" href="/projects/{project.id}?draft={entry.draft}">
          "Draft {entry.draft}"
        </a>
        "posted_at" => "{locale.moment_date(entry.posted_at)}"
        "fate" => <Outcome entry={entry}/>
        "fee" if entry.fee is some(fee) => "{price(fee, project.currency)}"
        "fee" if entry.fate is :sent => "Included"
        "fee" if entry.fate is :sent_back => "Free"
        else => "{@table.cell_text(entry, field)}"
      }
    }
  </data_table.Table>
  if @table.page_count > 1 { <data_table.Footer table={@table}/> }
}

view Outcome(entry: Entry) {
  match (entry.fate, entry.round) {
    (_, some(number)) => <span class="badge">"Round {number} sent"</span>
    (:sent_back, _) => <span class="badge warning">"Sent back"</span>
    (:approved, _) => <span class="badge success">"Approved"</span>
    (:in_review, _) => <span class="badge primary">"In review"</span>
    else => <span class="muted">"Replaced by the writer"</span>
  }
}

view TermsForm(project: Overview) {
  var draft = Draft.of(project.terms)

  <form
    class="card short-form"
    edits={edit @draft}
    key={project.id}
    on.submit={
      await Server.projects.change_terms(project.id, form)
      toasts.show("The terms have been saved.", kind: :success)
    }
  >
    <hgroup>
      <h2>"Terms"</h2>
      <p>
        "Once the lead has joined, you can only add rounds or lower the fee. Fees for rounds that were already sent stay as they are."
      </p>
    </hgroup>
    <div class="columns" style.--column-width="8rem">
      <Field
        label="Included rounds"
        inputmode="numeric"
        value={edit @draft.included_rounds}
        required
      />
      <Field
        label="Fee per extra round"
        inputmode="decimal"
        value={edit @draft.extra_fee}
        required
      />
    </div>
    <footer><button>"Save terms"</button></footer>
  </form>
}
