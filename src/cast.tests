// The people and the project that most scenes start from, what they're shown and mailed, and the
// calls that they make. screens.tests has the helpers for reading a page.
import calls { ExportCall, Seen }
import time
import server/scenarios { Checkpoint, TestClient, wait }
import ../share/outstanding { Why }
import ./account { joined }
import ./answers { Answer, done }
import ./ballot { change, cut, Instruction, keep }
import ./drafts { NewDraft, SentRound, ShownDraft }
import ./follow_up { FollowUp }
import ./history
import ./invitations
import ./lead_requests { ShownRequest }
import ./project { Title }
import ./projects
import ./reviews { Place, ReviewedParagraph }
import ./rounds { Outgoing }
import ./send_backs
import ./team
import ./terms { Terms }

// Wren writes project `id`. Lee is the client's lead, and Rae and Sam are its other reviewers.
pub data Cast { id: Text, wren: TestClient, lee: TestClient, rae: TestClient, sam: TestClient }

pub fn with_team(included_rounds: Int = 2) -> Cast {
  (wren, lee, rae, sam) = (joined("Wren"), joined("Lee"), joined("Rae"), joined("Sam"))
  id = start_project(wren, included_rounds)
  bring_in(wren, id, lee)
  bring_in(lee, id, rae)
  bring_in(lee, id, sam)
  Cast { id, wren, lee, rae, sam }
}

// The team is reviewing a first draft of four paragraphs.
pub fn with_draft(included_rounds: Int = 2) -> Cast {
  cast = with_team(included_rounds)
  cast.wren.send(cast.posting("Anvils that last.\n\nSince 1949.\n\nFree delivery.\n\nOrder today."))
  cast
}

// The only included round has been sent on that draft. Nobody marked paragraph 4.
pub fn with_round() -> Cast {
  cast = with_draft(included_rounds: 1)
  cast.mark(cast.rae, 1, keep("Love it"))
  cast.mark(cast.rae, 2, change("It was 1952"))
  cast.mark(cast.sam, 3, cut("Legal"))
  cast.lee.send(cast.sending())
  cast
}

// Two ways to follow that round: one does as it asked, and one doesn't.
pub const faithful = "Anvils that last.\n\nSince 1952.\n\nOrder today."
pub const careless = "Anvils that last.\n\nSince 1952.\n\nFree delivery.\n\nOrder now."

// Draft 2 answers both items as done, but still has paragraph 3, and has reworded paragraph 4.
pub fn with_careless_draft() -> Cast {
  cast = with_round()
  cast.wren.send(cast.posting(careless))
  cast
}

pub fn start_project(
  writer: TestClient,
  included_rounds: Int = 2,
  title: Title = "Home page",
) -> Text {
  terms = Terms { included_rounds, extra_fee: 150 }
  writer.send(Server.projects.start(title, "Acme", terms, :usd))
}

pub fn bring_in(inviter: TestClient, project_id: Str, newcomer: TestClient) {
  inviter.send(Server.invitations.invite(project_id, "{newcomer.name}@example.com"))
  offers = newcomer.send(Server.invitations.mine())
  offer = offers.first_where(it => it.project_id == project_id) else panic("they were just invited")
  newcomer.send(Server.invitations.accept(Seen.of(offer)))
}

// Wren starts "Brochure", which has no draft yet. Lee leads it, and brings in `reviewers`.
pub fn Cast.second_project(self, reviewers: [TestClient] = []) -> Cast {
  id = start_project(@wren, title: "Brochure")
  bring_in(@wren, id, @lee)
  for reviewer in reviewers { bring_in(@lee, id, reviewer) }
  Cast { ..self, id }
}

// ## What they're shown and mailed

pub fn Cast.id_of(self, name: Str) -> Text {
  members = @wren.send(Server.team.get(@id)).members
  (members.first_where(member => member.name == name) else panic("they aren't on the team")).id
}

pub fn Cast.place(self, paragraph: Int) -> Place {
  Place { project_id: @id, draft: @lee.send(Server.projects.get(@id)).progress.draft, paragraph }
}

// A paragraph of the latest draft, as the lead sees it.
pub fn Cast.paragraph(self, number: Int) -> ReviewedParagraph { @paragraph_for(@lee, number) }

fn Cast.paragraph_for(self, reviewer: TestClient, number: Int) -> ReviewedParagraph {
  review = reviewer.send(Server.reviews.get(@id, none)) else panic("they aren't a reviewer")
  review.paragraphs[number - 1]
}

// As the writer sees it. It's the latest if there's no `number`.
pub fn Cast.draft(self, number: Int? = none) -> ShownDraft {
  @wren.send(Server.drafts.get(@id, number)) else panic("a draft has been posted")
}

pub fn Cast.answers_on(self, draft: Int) -> List<Answer> {
  items = (@draft(draft).follow_up?.items else []).filter(it => it.reply is not :unanswered)
  items.map(item => Answer { paragraph: item.paragraph, reply: item.reply })
}

pub fn Cast.outstanding_on(self, draft: Int) -> List<(Int, Why)> {
  whys_in(@draft(draft).follow_up)
}

// The number of each outstanding item, and why it is.
pub fn whys_in(follow_up: FollowUp?) -> List<(Int, Why)> {
  (follow_up?.items else []).filter_map(item => (item.paragraph, try item.why))
}

fn Cast.latest_round(self) -> SentRound? {
  sent = try @wren.send(Server.history.get(@id)).last_where(entry => entry.round is not none)
  @draft(sent.draft).round
}

pub fn Cast.outgoing(self) -> Outgoing {
  @lee.send(Server.reviews.get(@id, none))?.outgoing else panic("Lee is a reviewer")
}

pub fn Cast.lead_request(self) -> ShownRequest? {
  @wren.send(Server.projects.get(@id)).lead_request
}

// The subject and the lines of each mail that they've been sent.
pub fn mail_to(since: Checkpoint, name: Str) -> List<List<Text>> {
  wait(1m)
  since.outgoing_calls("MAIL {name.lower_ascii()}@example.com").map(sent => {
    lines = sent.body.lines().filter(line => not line.is_empty()).map(line => Text(line))
    [sent.header("subject")] + lines
  })
}

// ## Calls, as a screen that's up to date would make them

pub fn Cast.mark(self, reviewer: TestClient, paragraph: Int, instruction: Instruction?) {
  reviewer.send(@marking(reviewer, paragraph, instruction))
}

// This answers each change and cut of the latest round as done.
pub fn Cast.posting(self, text: Str, due: time.Date? = none) -> ExportCall<()> {
  round = @latest_round()
  asked = (round?.items else []).filter(item => item.instruction.verdict is not :keep)
  answers = asked.map(item => done(item.paragraph))
  @posting_draft(NewDraft { text, note: "", due, round: round?.number, answers })
}

pub fn Cast.answering(self, text: Str, answers: List<Answer>) -> ExportCall<()> {
  @posting_draft(NewDraft { text, note: "", due: none, round: @latest_round()?.number, answers })
}

pub fn Cast.posting_draft(self, draft: NewDraft) -> ExportCall<()> {
  Server.drafts.post(@id, Seen.of(@wren.send(Server.projects.get(@id)).progress), draft)
}

pub fn Cast.marking(
  self,
  reviewer: TestClient,
  paragraph: Int,
  instruction: Instruction?,
) -> ExportCall<()> {
  seen = Seen.of(@paragraph_for(reviewer, paragraph).my_mark)
  Server.reviews.mark(@place(paragraph), seen, instruction)
}

pub fn Cast.settling(self, paragraph: Int, instruction: Instruction?) -> ExportCall<()> {
  Server.reviews.settle(@place(paragraph), Seen.of(@paragraph(paragraph).debate), instruction)
}

pub fn Cast.sending(self) -> ExportCall<()> { Server.rounds.send(Seen.of(@outgoing())) }
pub fn Cast.approving(self) -> ExportCall<()> { Server.rounds.approve(Seen.of(@outgoing())) }

pub fn Cast.sending_back(self, items: List<Int>) -> ExportCall<()> {
  review = @lee.send(Server.reviews.get(@id, none)) else panic("Lee is a reviewer")
  Server.send_backs.send(Seen.of(review.send_back_summary), items)
}

pub fn Cast.handing_to(self, name: Str) -> ExportCall<()> {
  Server.team.make_lead(@id, @id_of(name))
}

pub fn Cast.asking_for(self, name: Str) -> ExportCall<()> {
  Server.lead_requests.ask(@id, @id_of(name))
}

pub fn Cast.canceling(self) -> ExportCall<()> { Server.lead_requests.cancel(@seen_request()) }
pub fn Cast.completing(self) -> ExportCall<()> { Server.lead_requests.complete(@seen_request()) }

fn Cast.seen_request(self) -> Seen<ShownRequest> {
  Seen.of(@lead_request() else panic("no request is open"))
}
