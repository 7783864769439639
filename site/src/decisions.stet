// When a press is stopped. A page can't tell what has been read. So a change to what someone is
// deciding on stops their next press, once, however the change arrived and however long ago. It
// doesn't if it's a mark, a pick or a request that they asked for on this screen.
//
// The margin's "Use this", "Undo" and "Agree" don't come through here, since marks are meant to
// keep arriving beside them. The server still refuses those if the page is behind.
import calls { CallError, Seen }
import ../../src/ballot { Instruction }
import ../../src/invitations { Offer }
import ../../src/lead_requests { ShownRequest }
import ../../src/reviews { Debate }

// ## Someone's own changes

// What this screen last asked for. Tell it before the call, whose answer can bring the change.
pub helper own_change<T: Owned + Copy + Equal>() {
  var asked: T? = none

  pub fn ask_for(value: T) { @asked = some(value) }
  pub fn asked_for(value: T) -> Bool { @asked == some(value) }
}

// The id of the reviewer who is to lead. This one is the whole page's, since the team screen asks
// and the layout round it shows the request.
pub live own_lead_request = own_change<Text>()

// ## What can be decided on

// Any change stops a press.
pub helper deciding_on<T: Owned + Copy + Equal>(shown: T) {
  live stop = stopping(shown, (_, _) => false)

  pub fn press(save: fn(Seen<T>) fails CallError) { await @stop.press(save) }

  // These two are the parts of `press`, for a call that takes `form` and so can't be in a closure.
  pub fn seen_or_stop() -> Seen<T> { @stop.seen_or_stop() }
  pub fn refuse(error: CallError) { await @stop.refuse(error) }
}

// A reviewer's own mark on a paragraph, which is none if they have no mark.
pub helper deciding_on_mark(mine: Instruction?, own_mark: own_change<Instruction?>) {
  live stop = stopping(mine, (_, now) => own_mark.asked_for(now))

  pub fn press(save: fn(Seen<Instruction?>) fails CallError) { await @stop.press(save) }
}

// A paragraph's marks and its pick. The lead's own pick doesn't excuse a mark that came with it.
pub helper deciding_on_debate(debate: Debate, own_pick: own_change<Instruction?>) {
  live stop =
    stopping(debate, (was, now) => own_pick.asked_for(now.pick) and opinions(was) == opinions(now))

  pub fn press(save: fn(Seen<Debate>) fails CallError) { await @stop.press(save) }
}

// This leaves out which marks are overruled, since that follows from the pick.
fn opinions(debate: Debate) -> List<(Text, Instruction)> {
  debate.marks.map(mark => (mark.reviewer_id, mark.instruction))
}

// The writer's open request for a new lead.
pub helper deciding_on_lead_request(request: ShownRequest) {
  live stop = stopping(request, (_, now) => @own_lead_request.asked_for(now.reviewer_id))

  pub fn press(save: fn(Seen<ShownRequest>) fails CallError) { await @stop.press(save) }
}

// Any change to an invitation stops a press, and so does a change to its terms while it was off the
// screen. That happens if it's withdrawn and sent again, or if the list reloads as a session ends.
pub helper deciding_on_offer(offer: Offer) {
  live stop = stopping(offer, (_, _) => false)
  live storage_key = "offer {offer.project_id}"

  // The tab remembers the terms as they were first shown, or as they were at the last press.
  task recall {
    match Storage.get(:session, @storage_key) {
      some(remembered) => if remembered != terms_as_stored(offer) { @stop.stop_next_press() }
      none => remember()
    }
  }

  fn remember() {
    _ = Storage.set(:session, @storage_key, terms_as_stored(offer))
  }

  pub fn press(save: fn(Seen<Offer>) fails CallError) {
    remember()
    await @stop.press(save)
  }
}

// A tab can outlast a release, so another wording would look like a change of terms.
fn terms_as_stored(offer: Offer) -> Text {
  "{offer.is_to_lead} {offer.terms.included_rounds} {offer.terms.extra_fee}"
}

// ## The stop itself

const why =
  "That wasn't saved, because this has changed since you opened it. Please check it and try again."

// `is_own` says whether a change from one value to another is just what this screen asked for.
helper stopping<T: Owned + Copy + Equal>(shown: T, is_own: fn(T, T) -> Bool) {
  var latest = shown
  var is_unread = false

  task watch {
    restart on shown

    if shown != @latest and not is_own(@latest, shown) { @is_unread = true }
    @latest = shown
  }

  // For a change from before the view appeared.
  pub fn stop_next_press() { @is_unread = true }

  pub fn press(save: fn(Seen<T>) fails CallError) {
    await save(seen_or_stop()) catch error { await refuse(error) }
  }

  pub fn seen_or_stop() -> Seen<T> {
    if @is_unread { stop_double_press() }
    @is_unread = false
    if stop_double_press.running { fail calls.invalid(why) }

    // allow(unchecked-edit): Any change has stopped a press by now.
    Seen.of(@latest)
  }

  pub fn refuse(error: CallError) {
    // The server knew of a change before the page did, so this has been its one stop.
    if error.code == "changed_elsewhere" {
      await next_draw()
      @is_unread = false
    }

    fail error
  }
}

// Stet only drops the rest of a double press if the first half called the server.
action stop_double_press() {
  restart if running

  await sleep(500ms)
}

// A mouse says whether a click is part of a double one, so a single click needn't wait.
pub fn hear_mouse_down(event: PointerEvent) {
  if event.click_count == 1 and not event.touch { stop_double_press.stop() }
}
