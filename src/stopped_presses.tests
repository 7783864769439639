// A change to what someone is deciding on stops their next press, once.
import calls { Edit }
import test_tabs { BrowserTab, css }
import server/scenarios { becomes_true, kill, start, TestClient, wait }
import ./account { joined, sign_in_by_form, signed_in }
import ./ballot { cut, keep }
import ./cast { careless, Cast, start_project, with_careless_draft, with_draft }
import ./invitations
import ./main { play }
import ./projects
import ./terms { Terms }

with scenarios, test_tabs

const why = "has changed since you opened it"

// Changing a password on one device ends the sessions on the others.
fn end_session(tab: BrowserTab, edit device: TestClient) {
  changing = Server.account.change_password("a-password", "a-password")
  device = device.with_login(device.post_call(changing))
  expect becomes_true(1m, () => tab.is_visible("Forgot your password?"))
}

fn sign_in_again(tab: BrowserTab, name: Str) {
  sign_in_by_form(tab, name, "a-password")
  wait(5s)
}

test "a comment that comes while the lead is signed out stops their next press, once" {
  play(() => {
    (opening, confirming, outcome) = each(
      ("Send round 1", "Send to Wren", "1 of 2 included rounds left"),
      ("Approve as it is", "Approve", "Approved"),
    )
    var cast = with_draft()
    cast.mark(cast.rae, 1, cut("Dated"))
    lee = signed_in("Lee").open_tab("/projects/{cast.id}", browser: "laptop")
    lee.click(opening)
    end_session(lee, edit cast.lee)
    has_comment = each(true, false)
    if has_comment { cast.mark(cast.sam, 1, cut("Legal says this must go")) }
    sign_in_again(lee, "Lee")
    if has_comment {
      lee.click(confirming)
      expect cast.draft().is_open and lee.is_visible("2 of 2 included rounds left")
      expect lee.has_text(css("dialog"), why)
      expect lee.texts(css(".left-out .comment")) == ["Legal says this must go"]
    }

    lee.click(confirming)
    expect lee.is_visible(outcome)
  })
}

test "terms that get worse while an invitee is signed out stop their next press, once" {
  play(() => {
    wren = joined("Wren")
    var phone = joined("Lee")
    terms = Terms { included_rounds: 3, extra_fee: 50 }
    id = wren.send(Server.projects.start("Home page", "Acme", terms, :usd))
    wren.send(Server.invitations.invite(id, "lee@example.com"))
    lee = signed_in("Lee").open_tab("/", browser: "laptop")
    expect lee.is_visible("Acme has 3 revision rounds included, then pays $50.00 a round.")
    end_session(lee, edit phone)

    // A list that the server drew, and that nobody has touched, reloads by itself at this point.
    if each(false, true) { lee.reload() }
    worse = Terms { included_rounds: 0, extra_fee: 500 }
    is_worse = each(true, false)
    if is_worse {
      _ = wren.send(Server.projects.change_terms(id, Edit.of(terms, worse)))
    }

    sign_in_again(lee, "Lee")
    if is_worse {
      lee.click("Accept")
      expect phone.send(Server.projects.list()).is_empty() and lee.has_text(css("body"), why)
      expect lee.is_visible("Acme has 0 revision rounds included, then pays $500.00 a round.")
      if each(false, true) { lee.reload() }
    }

    lee.click("Accept")
    expect phone.send(Server.projects.get(id)).role == :lead
  })
}

test "an invitation that's sent again at a higher fee stops its own Accept, and no other" {
  play(() => {
    (wren, lead) = (joined("Wren"), joined("Lee"))
    (home_page, brochure) = (start_project(wren), start_project(wren, title: "Brochure"))
    for id in [copy home_page, copy brochure] {
      wren.send(Server.invitations.invite(id, "lee@example.com"))
    }

    lee = lead.open_tab("/")
    expect lee.count(css(".offer")) == 2
    wren.send(Server.invitations.withdraw(home_page, "lee@example.com"))
    wait(each(0s, 5s))  // The page may or may not show that it was withdrawn.
    terms = wren.send(Server.projects.get(home_page)).terms
    dearer = Edit.of(terms, Terms { ..terms, extra_fee: 500 })
    _ = wren.send(Server.projects.change_terms(home_page, dearer))
    wren.send(Server.invitations.invite(home_page, "lee@example.com"))
    wait(5s)

    // They're listed in the order that their projects were started.
    expect lee.has_text(css(".offer:last-of-type"), "Brochure")
    lee.click(css(".offer:last-of-type button", text: "Accept"))
    expect lead.send(Server.projects.list()).map(it => it.title) == ["Brochure"]
    wait(1s)
    lee.click("Accept")
    expect lead.send(Server.projects.list()).size == 1 and lee.has_text(css("body"), why)
    lee.click("Accept")
    expect lead.send(Server.projects.get(home_page)).terms.extra_fee == 500
  })
}

// ## Whatever happens in between

// Each button that a change is meant to stop.
table Press      | who: Str | button: Str {
  send           | "Lee"    | "Send to Wren"
  approve        | "Lee"    | "Approve"
  send_back      | "Lee"    | "Send back to Wren"
  settle         | "Lee"    | "Settle on this"
  save_mark      | "Lee"    | "Save my mark"
  refuse_request | "Lee"    | "Refuse the request"
  accept         | "Kit"    | "Accept"
  post           | "Wren"   | "Post draft"
}

// `save_elsewhere` is a slow save about something else, and `come_back_later` is one after a pause.
type Interlude =
  | nothing
  | sign_out
  | outage
  | restart
  | other_tab
  | save_elsewhere
  | come_back_later

type Timing = before | during

data Step { interlude: Interlude, change: Timing?, then_press: Bool }

type Steps = List<Step> where it.size <= 5

// `tab` is ready for the press. The clients are its person's other devices, and everyone else's.
data Scene { press: Press, cast: Cast, kit: TestClient, tab: BrowserTab, changes: Int = 0 }

fn set_up(press: Press) -> Scene {
  (cast, kit) = (with_careless_draft(), joined("Kit"))
  cast.mark(cast.rae, 1, cut("Dated"))
  cast.lee.send(Server.invitations.invite(cast.id, "kit@example.com"))
  cast.wren.send(cast.asking_for("Rae"))
  address: Text = match press {
    :accept => "/"
    :post => "/projects/{cast.id}/write"
    else => "/projects/{cast.id}"
  }

  tab = signed_in(press.who).open_tab(address, browser: "laptop")
  clicks: List<Text> = match press {
    :send => ["Send round 2", "I accept the $150.00 fee for this extra round"]
    :approve => ["Approve as it is"]
    :send_back => ["Send back, free", "Choose all"]
    :settle => ["Use my own words for paragraph 1"]
    :save_mark => ["Change paragraph 1"]
    else => []
  }

  for button in clicks { tab.click(button) }
  if press is :settle | :save_mark { tab.type("Comment", "My words") }
  if press is :post { tab.type("Copy", "My words") }
  Scene { press, cast, kit, tab }
}

// Where it can, each change undoes the last, which is as easy to miss as any other.
fn Scene.change(edit self) {
  @changes += 1
  mark = if @changes % 2 == 1 { some(cut("Legal says this must go")) } else { none }
  match @press {
    :send | :approve | :send_back | :settle => @cast.mark(@cast.sam, 1, mark)
    :save_mark => @cast.mark(@cast.lee, 1, mark)
    :refuse_request => @cast.wren.send(@cast.asking_for("Sam"))
    :post => @cast.wren.send(@cast.posting(careless))
    :accept => {
      terms = @kit.send(Server.invitations.mine())[0].terms
      cheaper = Terms { ..terms, extra_fee: terms.extra_fee - 1 }
      _ = @cast.wren.send(Server.projects.change_terms(@cast.id, Edit.of(terms, cheaper)))
    }
  }
}

fn Scene.begin(edit self, interlude: Interlude) {
  match interlude {
    :sign_out if @press is :accept => end_session(@tab, edit @kit)
    :sign_out if @press is :post => end_session(@tab, edit @cast.wren)
    :sign_out => end_session(@tab, edit @cast.lee)
    :outage => @tab.set_network(:offline)
    :other_tab => @tab.hide()
    :save_elsewhere => @save_elsewhere()
    :nothing | :restart | :come_back_later => {}
  }
}

fn Scene.end(self, interlude: Interlude) {
  match interlude {
    :sign_out => sign_in_again(@tab, @press.who)
    :restart => {
      kill()
      start([])
    }
    :other_tab => @tab.show()
    :come_back_later => {
      wait(11m)
      @save_elsewhere()
    }
    :nothing | :outage | :save_elsewhere => {}
  }

  wait(5s)
  @tab.set_network(:ok)
  wait(if interlude is :outage | :restart { 45s } else { 1s })
}

// The other screens have a dialog in the way, or nothing else to save.
fn Scene.save_elsewhere(self) {
  if @press is not :settle | :save_mark | :refuse_request { return }
  @tab.set_network(:late_reply(1s))
  @tab.click("Keep paragraph 4")
}

// Returns whether the press took effect.
fn Scene.try_press(self) -> Bool {
  number = @cast.draft().number
  @tab.click(if @press is :post { Text("Post draft {number + 1}") } else { Text(@press.button) })
  wait(5s)
  match @press {
    :send | :approve | :send_back => not @cast.draft().is_open
    :settle => @cast.paragraph(1).debate.pick?.comment == "My words"
    :save_mark => @cast.paragraph(1).my_mark?.comment == "My words"
    :refuse_request => @cast.lead_request() is none
    :accept => @kit.send(Server.invitations.mine()).is_empty()
    :post => @cast.draft().paragraphs == ["My words"]
  }
}

fn expect_stops(press: Press, steps: [Step]) {
  play(() => {
    var scene = set_up(press), is_unread = false
    for index, step in steps {
      if step.change == :before {
        scene.change()
        wait(5s)
      }

      scene.begin(step.interlude)
      if step.change == :during { scene.change() }
      scene.end(step.interlude)
      is_unread = is_unread or step.change is not none
      if is_unread and (step.then_press or index == steps.size - 1) {
        expect not scene.try_press() and scene.tab.has_text(css("body"), why)
        is_unread = false
      }
    }

    expect scene.try_press()
  })
}

test "each press is stopped once by a change before or during each interlude" {
  set_time_limit(5m)
  timing = each(Timing.before, Timing.during)
  steps = Interlude.all.map(interlude => Step { interlude, change: timing, then_press: true })
  expect_stops(Press.all[each(0..Press.all.size)], steps)
}

test "no interlude stops a press by itself" {
  set_time_limit(5m)
  steps = Interlude.all.map(interlude => Step { interlude, change: none, then_press: false })
  expect_stops(Press.all[each(0..Press.all.size)], steps)
}

test "a press is stopped just when there has been a change since the last" (
  press: Press,
  steps: Steps,
) {
  set_time_limit(5m)
  expect_stops(press, steps)
}

test "a double press doesn't get past the stop" {
  play(() => {
    var scene = set_up(:approve)
    scene.change()
    wait(5s)
    if each(true, false) {
      scene.tab.double_click("Approve")
    } else {
      scene.tab.press_in("Approve", "enter")
      scene.tab.press("enter")
    }

    wait(5s)
    expect scene.cast.draft().is_open and scene.tab.has_text(css("dialog"), why)
    scene.tab.press_in("Approve", "enter")
    expect not scene.cast.draft().is_open
  })
}

test "a press that's made before the page has heard of a change is only stopped once" {
  set_time_limit(2m)
  play(() => {
    var scene = set_up(each(Press.send, Press.settle, Press.save_mark, Press.accept, Press.post))
    button = if scene.press is :post { "Post draft 3" } else { scene.press.button }
    scene.tab.set_network(:late_request(1s))
    scene.tab.click(button)
    scene.change()
    wait(5s)
    expect scene.try_press()
  })
}

// ## Someone's own changes

test "the lead's own pick on this screen doesn't stop their words, or excuse a change of marks" {
  play(() => {
    var scene = set_up(:settle)
    scene.cast.mark(scene.cast.lee, 1, cut("Dull"))
    wait(5s)
    expect not scene.try_press()
    news = each("none", "before", "with the answer", "a pick on another screen")
    if news == "before" { scene.change() }
    wait(5s)
    scene.tab.set_network(:late_reply(1s))
    scene.tab.click("Use this: Lee on paragraph 1")
    if news == "with the answer" { scene.change() }
    wait(5s)
    if news == "a pick on another screen" { scene.cast.lee.send(scene.cast.settling(1, cut())) }
    wait(5s)
    expect scene.try_press() == (news == "none")
  })
}

test "the lead's Undo doesn't stop their words, unless it's from another screen" {
  play(() => {
    cast = with_draft()
    cast.mark(cast.rae, 1, cut("Dated"))
    cast.mark(cast.sam, 1, keep())
    cast.lee.send(cast.settling(1, cut("Dated")))
    lee = cast.lee.open_tab("/projects/{cast.id}")
    lee.click("Use my own words for paragraph 1")
    lee.type("Comment", "Too old")
    if each(true, false) {
      lee.click("Undo the pick for paragraph 1")
      wait(5s)
    } else {
      cast.lee.send(cast.settling(1, none))
      wait(5s)
      lee.click("Settle on this")
      expect cast.paragraph(1).outcome is none and lee.has_text(css("form"), why)
    }

    lee.click("Settle on this")
    expect cast.paragraph(1).outcome == cut("Too old")
  })
}

test "agreeing with a colleague doesn't stop a reviewer's own mark" {
  play(() => {
    cast = with_draft()
    cast.mark(cast.rae, 1, cut("Dated"))
    sam = cast.sam.open_tab("/projects/{cast.id}")
    sam.click("Agree with Rae on paragraph 1")
    wait(5s)
    sam.click("Unmark paragraph 1")
    expect cast.paragraph(1).debate.marks.size == 1
  })
}

test "a reviewer's own save doesn't stop their next, or excuse a change on another screen" {
  play(() => {
    cast = with_draft()
    rae = cast.rae.open_tab("/projects/{cast.id}")
    rae.click("Change paragraph 1")
    rae.type("Comment", " Warmer\n")
    rae.set_network(:late_reply(1s))
    rae.click("Save my mark")
    is_changed_elsewhere = each(true, false)
    if is_changed_elsewhere { cast.mark(cast.rae, 1, cut("Dated")) }
    wait(5s)
    rae.click("Unmark paragraph 1")
    expect cast.paragraph(1).debate.marks.size == if is_changed_elsewhere { 1 } else { 0 }
  })
}

test "the writer's new request doesn't stop them withdrawing it, unless it's from another screen" {
  play(() => {
    cast = with_draft()
    cast.wren.send(cast.asking_for("Rae"))
    wren = cast.wren.open_tab("/projects/{cast.id}/team")
    is_here = each(true, false)
    if is_here {
      wren.click("Request as lead: Sam")
      wren.click("Send the request")
    } else {
      cast.wren.send(cast.asking_for("Sam"))
    }

    wait(5s)
    wren.click("Withdraw the request")
    expect (cast.lead_request() is none) == is_here
  })
}
