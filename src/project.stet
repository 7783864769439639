// A project is one piece of copy that a writer is writing for one client.
import calls
import ./terms { Allowance, Currency }

pub type Title = Text
  where not it.is_blank() and it.char_count() <= 80, "Enter a title of up to 80 characters."

pub type ClientName = Text
  where not it.is_blank() and it.char_count() <= 80, "Enter a company of up to 80 characters."

pub const max_reviewers = 12

pub type ProjectRole = writer | lead | reviewer

// The writer has the next turn both when `writing` and when a draft has been `sent_back`.
pub type Stage = writing | reviewing | approved | sent_back

// `draft` is the latest draft's number, or 0 before the first.
pub data Progress { draft: Size = 0, stage: Stage = :writing }

pub fn Progress.is_reviewing(self, draft: Int) -> Bool { @stage is :reviewing and @draft == draft }

pub data Approval { lead_id: Text, at: Moment }

// The writer has asked for this reviewer to take over from the lead.
pub data LeadRequest { reviewer_id: Text, asked_at: Moment }

// The lead is one of the reviewers. There are none until the writer's invitation is accepted.
pub data Project {
  title: Title,
  client: ClientName,
  currency: Currency,
  allowance: Allowance,
  progress: Progress = Progress {},
  approval: Approval? = none,
  writer_id: Text,
  lead_id: Text? = none,
  reviewer_ids: List<Text> = [],
  lead_request: LeadRequest? = none,
  started_at: Moment? = none,  // An earlier release didn't save this.
} where not reviewer_ids.has(writer_id)

pub fn Project.role_of(self, user_id: Str) -> ProjectRole? {
  claim (result == :writer) == (user_id == @writer_id)
  claim if result == :lead { @lead_id == user_id }
  claim (result is none) == (user_id != @writer_id and not @reviewer_ids.has(user_id))

  if user_id == @writer_id { return :writer }
  if not @reviewer_ids.has(user_id) { return none }
  if @lead_id == user_id { :lead } else { :reviewer }
}

pub fn Project.member_ids(self) -> List<Text> { [@writer_id] + @reviewer_ids }

// The first reviewer to join is the one whom the writer invited to lead.
pub fn Project.add_reviewer(edit self, user_id: Str) {
  if @role_of(user_id) is not none { return }
  @reviewer_ids.push(user_id)
  if @lead_id is none { @lead_id = user_id }
}

// Fails, with the reason, unless that draft is open for marks.
pub fn Project.check_is_reviewing(self, draft: Int) {
  claim succeeds == (@progress.stage is :reviewing and @progress.draft == draft)

  if @progress.is_reviewing(draft) { return }
  if not (1 <= draft <= @progress.draft) { fail calls.not_found("There's no such draft.") }
  if @progress.stage is :approved { fail calls.invalid("This copy has already been approved.") }
  if draft < @progress.draft {
    fail calls.invalid("The writer has posted a newer draft since.")
  }

  if @progress.stage is :sent_back { fail calls.invalid("This draft has already been sent back.") }
  fail calls.invalid("This draft's round has already been sent. It counted as one round.")
}
