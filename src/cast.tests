// The people and the project that most scenes start from.
import calls { ExportCall, Seen }
import time
import server/scenarios { TestClient }
import ./account { joined }
import ./ballot { Instruction }
import ./drafts
import ./invitations
import ./lead_requests { ShownRequest }
import ./projects
import ./reviews { Place, ReviewedParagraph }
import ./rounds { Outgoing }
import ./team
import ./terms { Terms }

// Wren writes project `id`. Lee is the client's lead, and Rae and Sam are its other reviewers.
pub data Cast { id: Text, wren: TestClient, lee: TestClient, rae: TestClient, sam: TestClient }

pub fn with_team(included_rounds: Int = 2) -> Cast {
  (wren, lee, rae, sam) = (joined("Wren"), joined("Lee"), joined("Rae"), joined("Sam"))
  id = start_project(wren, included_rounds)
  bring_in(wren, id, lee, "Lee")
  bring_in(lee, id, rae, "Rae")
  bring_in(lee, id, sam, "Sam")
  Cast { id, wren, lee, rae, sam }
}

// The team is reviewing a first draft of four paragraphs.
pub fn with_draft(included_rounds: Int = 2) -> Cast {
  cast = with_team(included_rounds)
  cast.wren.send(cast.posting("Anvils that last.\n\nSince 1949.\n\nFree delivery.\n\nOrder today."))
  cast
}

pub fn start_project(writer: TestClient, included_rounds: Int = 2) -> Text {
  terms = Terms { included_rounds, extra_fee: 150 }
  writer.send(Server.projects.start("Home page", "Acme", terms, :usd))
}

pub fn bring_in(inviter: TestClient, project_id: Str, newcomer: TestClient, name: Str) {
  inviter.send(Server.invitations.invite(project_id, "{name}@example.com"))
  offers = newcomer.send(Server.invitations.mine())
  offer = offers.first_where(it => it.project_id == project_id) else panic("they were just invited")
  newcomer.send(Server.invitations.accept(Seen.of(offer)))
}

pub fn Cast.id_of(self, name: Str) -> Text {
  members = @wren.send(Server.team.get(@id)).members
  (members.first_where(member => member.name == name) else panic("they aren't on the team")).id
}

pub fn Cast.place(self, paragraph: Int) -> Place {
  Place { project_id: @id, draft: @lee.send(Server.projects.get(@id)).progress.draft, paragraph }
}

// A paragraph of the latest draft, as the lead sees it.
pub fn Cast.paragraph(self, number: Int) -> ReviewedParagraph { @paragraph_for(@lee, number) }

fn Cast.paragraph_for(self, reviewer: TestClient, number: Int) -> ReviewedParagraph {
  review = reviewer.send(Server.reviews.get(@id, none)) else panic("they aren't a reviewer")
  review.paragraphs[number - 1]
}

pub fn Cast.outgoing(self) -> Outgoing {
  @lee.send(Server.reviews.get(@id, none))?.outgoing else panic("Lee is a reviewer")
}

pub fn Cast.lead_request(self) -> ShownRequest? {
  @wren.send(Server.projects.get(@id)).lead_request
}

pub fn Cast.mark(self, reviewer: TestClient, paragraph: Int, instruction: Instruction?) {
  reviewer.send(@marking(reviewer, paragraph, instruction))
}

// ## Calls, as a screen that's up to date would make them

pub fn Cast.posting(self, text: Str, due: time.Date? = none) -> ExportCall<()> {
  progress = @wren.send(Server.projects.get(@id)).progress
  Server.drafts.post(@id, Seen.of(progress), drafts.NewDraft { text, note: "", due })
}

pub fn Cast.marking(
  self,
  reviewer: TestClient,
  paragraph: Int,
  instruction: Instruction?,
) -> ExportCall<()> {
  seen = Seen.of(@paragraph_for(reviewer, paragraph).my_mark)
  Server.reviews.mark(@place(paragraph), seen, instruction)
}

pub fn Cast.settling(self, paragraph: Int, instruction: Instruction?) -> ExportCall<()> {
  Server.reviews.settle(@place(paragraph), Seen.of(@paragraph(paragraph).debate), instruction)
}

pub fn Cast.sending(self) -> ExportCall<()> { Server.rounds.send(Seen.of(@outgoing())) }
pub fn Cast.approving(self) -> ExportCall<()> { Server.rounds.approve(Seen.of(@outgoing())) }

pub fn Cast.handing_to(self, name: Str) -> ExportCall<()> {
  Server.team.make_lead(@id, @id_of(name))
}

pub fn Cast.asking_for(self, name: Str) -> ExportCall<()> {
  Server.lead_requests.ask(@id, @id_of(name))
}

pub fn Cast.canceling(self) -> ExportCall<()> { Server.lead_requests.cancel(@seen_request()) }
pub fn Cast.completing(self) -> ExportCall<()> { Server.lead_requests.complete(@seen_request()) }

fn Cast.seen_request(self) -> Seen<ShownRequest> {
  Seen.of(@lead_request() else panic("no request is open"))
}
