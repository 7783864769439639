// The mail that a change has yet to queue. A proof can't look inside a job queue, so a mutation
// leaves its mail here. This is a module of its own so that `add` is the only way in.
import server/store
import ./notices { Notice }

pub type PendingMail { waiting: store.Table<Int, Notice, store.Unsaved> = store.Table() }

pub PendingMail is store.Tables

pub fn PendingMail.new() -> PendingMail { PendingMail {} }

pub fn PendingMail.add(edit self, notice: Notice) { @waiting.insert(@waiting.size(), notice) }

pub fn PendingMail.take_all(edit self) -> List<Notice> {
  taken = @waiting.all().values()
  @waiting.clear()
  taken
}
