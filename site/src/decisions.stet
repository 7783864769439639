// A page can't tell what has been read. So a change to what someone is deciding on stops their next
// press, once, however the change arrived and however long ago.
import calls { CallError, Seen }

const why =
  "That wasn't saved, because this has changed since you opened it. Please check it and try again."

// `is_own` says whether a change from one value to another is just what a press on this screen
// asked for. That stops nothing.
pub helper deciding_on<T: Owned + Copy + Equal>(shown: T, is_own: fn(T, T) -> Bool) {
  var latest = shown
  var is_unread = false

  task watch {
    restart on shown

    if shown != @latest and not is_own(@latest, shown) { @is_unread = true }
    @latest = shown
  }

  // For a change from before the view appeared.
  pub fn stop_next_press() { @is_unread = true }

  pub fn press(save: fn(Seen<T>) fails CallError) {
    await save(seen_or_stop()) catch error { await refuse(error) }
  }

  // These two are the parts of `press`, for a call that takes `form` and so can't be in a closure.
  pub fn seen_or_stop() -> Seen<T> {
    if @is_unread { stop_double_press() }
    @is_unread = false
    if stop_double_press.running { fail calls.invalid(why) }

    // allow(unchecked-edit): Any change has stopped a press by now.
    Seen.of(@latest)
  }

  pub fn refuse(error: CallError) {
    // The server knew of a change before the page did, so this has been its one stop.
    if error.code == "changed_elsewhere" {
      await next_draw()
      @is_unread = false
    }

    fail error
  }
}

// The `is_own` of a value that no press on the screen changes, short of ending the decision.
pub fn never_own<T>(_was: T, _now: T) -> Bool { false }

// Stet only drops the rest of a double press if the first half called the server.
action stop_double_press() {
  restart if running

  await sleep(500ms)
}

// A mouse says whether a click is part of a double one, so a single click needn't wait.
pub fn hear_mouse_down(event: PointerEvent) {
  if event.click_count == 1 and not event.touch { stop_double_press.stop() }
}
