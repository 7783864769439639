import test_tabs { css, wait }
import server/scenarios
import ./account { joined }
import ./ballot { cut }
import ./cast { with_draft, with_team }
import ./main { play }

with scenarios

test "only the writer posts a draft, and the whole team can read it" {
  play(() => {
    cast = with_team()
    expect cast.rae.send(Server.drafts.get(cast.id, none)) is none
    expect cast.lee.send(cast.posting("Mine")) fails e
      and e.message == "Only the writer can do that."
    cast.wren.send(cast.posting("One\n\nTwo"))
    expect cast.rae.send(Server.drafts.get(cast.id, none))?.paragraphs == ["One", "Two"]
    expect cast.rae.send(Server.drafts.get(cast.id, each(0, 2, Int.min_value()))) fails e
      and e.kind is :not_found
  })
}

test "an empty or endless draft is refused, and so is a date that has passed" {
  play(() => {
    cast = with_team()
    for text in [Text(" \n"), "Word\n\n".repeat(201)] {
      expect cast.wren.send(cast.posting(text)) fails e
        and e.message == "A draft needs from 1 to 200 paragraphs."
    }

    // It's 09:00 on March 1 in UTC, so it's still February 28 in Hawaii.
    expect cast.wren.send(cast.posting("One", due: time.Date.parse("2027-02-27"))) fails e
      and e.message == "That date has already passed."
    cast.wren.send(cast.posting("One", due: time.Date.parse("2027-02-28")))
  })
}

test "a draft isn't replaced from a screen that's behind, and a replaced one can still be read" {
  play(() => {
    cast = with_draft()
    replacing = cast.posting("Better")
    cast.wren.send(replacing)
    expect cast.wren.send(replacing) fails e and e.message.contains("has moved on")
    first = cast.rae.send(Server.drafts.get(cast.id, 1)) else never
    latest = cast.rae.send(Server.drafts.get(cast.id, none)) else never
    expect not first.is_open and latest.is_open
    expect latest.number == 2 and latest.previous == first.paragraphs
  })
}

// ## Through the page

test "the writer previews and posts a draft, and its reviewers see when it's overdue"
    with test_tabs {
  play(() => {
    cast = with_team()
    wren = cast.wren.open_tab("/projects/{cast.id}")
    wren.click("Write draft 1")
    wren.type("Copy", "Anvils.\n\n\nOrder today.")
    wren.type("Feedback due (optional)", "2027-03-02")
    wait(5s)
    wren.reload()
    expect wren.texts(css(".copy")) == ["Anvils.", "Order today."]
    wren.click("Post draft 1")
    expect wren.is_visible("Posted by Wren on Mar 1, 2027")
    wren.close()

    wait(24h)
    rae = cast.rae.open_tab("/projects/{cast.id}")
    expect rae.texts(css(".numeral")) == ["1", "2"]
    expect rae.is_visible("Feedback due Mar 2, 2027") and not rae.is_visible("Replace this draft")
    rae.close()
    wait(24h)
    expect cast.rae.open_tab("/projects/{cast.id}").is_visible("Feedback was due Mar 2, 2027")
  })
}

test "a new draft starts from the last one, and shows what changed" with test_tabs {
  play(() => {
    cast = with_draft()
    wren = cast.wren.open_tab("/projects/{cast.id}")
    wren.click("Replace this draft")
    wren.type("Copy", wren.value("Copy").replace("1949", "1952"))
    wren.type("Note to the reviewers (optional)", "Wrong year.")
    wren.click("Post draft 2")
    expect wren.is_visible("Note from Wren: Wrong year.")
    wren.click("Changes since draft 1")
    expect wren.has_text(css(".changes del"), "1949") and wren.has_text(css(".changes ins"), "1952")
    expect wren.is_visible("2 of 2 included rounds left")
  })
}

test "nobody can act on a draft that reaches their open screen until they ask for it"
    with test_tabs {
  play(() => {
    cast = with_draft()
    cast.mark(cast.sam, 1, cut())
    reader = if each("lead", "reviewer") == "lead" { copy cast.lee } else { copy cast.rae }
    tab = reader.open_tab("/projects/{cast.id}")
    tab.set_network(each(:ok, :offline))
    match each("replaced", "replaced twice", "sent") {
      "replaced twice" => cast.wren.send(cast.posting("Passing."))
      "sent" => cast.lee.send(cast.sending())
      else => {}
    }

    cast.wren.send(cast.posting("Unread."))
    tab.set_network(:ok)
    wait(1m)
    reading: Text = "Read draft {cast.place(1).draft}"
    expect tab.texts(css("main button")) == [copy reading]
    tab.click(reading)
    expect tab.texts(css(".copy")) == ["Unread."] and tab.is_visible("Cut paragraph 1")
  })
}

test "a first draft shows at once, and so does one that's reached by a link" with test_tabs {
  play(() => {
    cast = with_team()
    rae = cast.rae.open_tab("/projects/{cast.id}")
    cast.wren.send(cast.posting("First."))
    wait(5s)
    expect rae.texts(css(".copy")) == ["First."]

    rae.visit("/projects/{cast.id}?draft=1")
    cast.wren.send(cast.posting("Second."))
    wait(5s)
    expect rae.texts(css(".copy")) == ["First."]
    rae.click("Go to the latest draft")
    expect rae.texts(css(".copy")) == ["Second."]
    rae.click("Changes since draft 1")
    rae.click("Look back at draft 1")
    expect rae.texts(css(".copy")) == ["First."]
  })
}

test "joining two paragraphs, or splitting one at a line break, shows as a change" with test_tabs {
  play(() => {
    cast = with_team()
    (joined, apart) = ("Anvils that last.\nSince 1949.", "Anvils that last.\n\nSince 1949.")
    for text in each([apart, joined], [joined, apart]) { cast.wren.send(cast.posting(text)) }
    lee = cast.lee.open_tab("/projects/{cast.id}")
    lee.click("Changes since draft 1")
    expect lee.has_text(css(".changes"), "changed")
  })
}

test "only the writer gets the form, and only until the copy is approved" with test_tabs {
  play(() => {
    cast = with_draft()
    form: Text = "/projects/{cast.id}/write"
    expect cast.rae.open_tab(form).is_visible("Only Wren can post a draft.")
    kit = joined("Kit").open_tab(each(form, "/projects/{cast.id}"))
    expect kit.is_visible("That project doesn't exist, or you aren't on it.")

    cast.lee.send(cast.approving())
    wren = cast.wren.open_tab(form)
    expect wren.is_visible("This copy has been approved, so it takes no more drafts.")
  })
}
