// Sending a draft back, through the page.
import calls { Seen }
import test_tabs { BrowserTab, css }
import server/scenarios { becomes_true, checkpoint, wait }
import ./answers { declined }
import ./ballot { change, cut }
import ./cast { careless, Cast, faithful, mail_to, with_careless_draft, with_round, with_team }
import ./main { play }
import ./reviews { Place }
import ./screens { expect_in_view, LeadDialog, shown }

with scenarios, test_tabs

const opening = "Send back, free"
const confirming = "Send back to Wren"

fn choose_item_3(cast: Cast, browser: Str) -> BrowserTab {
  tab = cast.lee.open_tab("/projects/{cast.id}", browser: browser)
  tab.click(opening)
  tab.click("Send back item 3")
  tab
}

test "only the lead is offered a send-back, and only while something is outstanding" {
  play(() => {
    cast = with_careless_draft()
    for other in [copy cast.wren, copy cast.rae] {
      expect not other.open_tab("/projects/{cast.id}").is_visible(opening)
    }

    expect cast.lee.open_tab("/projects/{cast.id}").is_visible(opening)
    cast.wren.send(cast.posting(faithful))
    for draft in 1..=3 {
      expect not cast.lee.open_tab("/projects/{cast.id}?draft={draft}").is_visible(opening)
    }
  })
}

test "the lead sends back a disputed draft, and the writer gets just the items" {
  play(() => {
    cast = with_careless_draft()
    cast.mark(cast.rae, 1, cut("Dreadful"))
    cast.mark(cast.sam, 1, change("Bolder"))
    wren = cast.wren.open_tab("/projects/{cast.id}")
    lee = cast.lee.open_tab("/projects/{cast.id}")
    lee.click(opening)
    expect lee.is_disabled(confirming) and lee.count(css("dialog textarea")) == 0
    expect lee.texts(css(".cost")) == [
      "This uses no round, and costs nothing. 2 marks will go unsent, and the next draft starts unmarked.",
    ]
    lee.click("Choose all")
    lee.click(confirming)

    items = "¶ 3|Cut|Legal|Free delivery.|¶ 4|Keep|Order today."
    wait(5s)
    for tab in [copy wren, copy lee] {
      expect shown(tab, ".sent-back") == items
      expect tab.is_visible("Sent back by Lee on Mar 1, 2027 · Free")
    }

    expect lee.is_visible("Wren is writing draft 3") and not lee.is_visible(opening)
    lee.click("Text and marks")
    expect lee.is_visible("Dreadful") and not lee.is_visible("Cut paragraph 1")

    wren.click("Write draft 3")
    expect shown(wren, ".sent-back") == items and wren.is_visible("2 of 2 answered")
    wren.type("Copy", faithful)
    wren.click("Post draft 3")
    wren.click("Rounds and fees")
    expect wren.texts(css(".stats dd")) == ["1", "0", "0", "$0.00"]
    expect wren.texts(css("tbody .badge")) == ["Round 1 sent", "Sent back", "In review"]
    wren.click("Draft 2")
    expect shown(wren, ".sent-back") == items
    for secret in ["Dreadful", "Bolder", "unsent_marks\":"] {
      expect not wren.received_text().contains(secret)
    }
  })
}

test "the lead chooses all, none or some of the items, which are saved in their own order" {
  play(() => {
    cast = with_careless_draft()
    lee = cast.lee.open_tab("/projects/{cast.id}")
    lee.click(opening)
    lee.click("Choose all")
    expect lee.is_visible("2 of 2 chosen")
    lee.click("Choose none")
    expect lee.is_visible("0 of 2 chosen") and lee.is_disabled(confirming)
    for button in ["Send back item 4", "Send back item 3", confirming] { lee.click(button) }
    expect cast.draft().send_back?.items == [3, 4]
  })
}

test "of two send-backs and a send from three screens, only the first goes" {
  play(() => {
    cast = with_careless_draft()
    cast.mark(cast.rae, 1, change("Bolder"))
    wait(1m)
    since = checkpoint()
    (laptop, phone) = (choose_item_3(cast, "laptop"), choose_item_3(cast, "phone"))
    tablet = cast.lee.open_tab("/projects/{cast.id}", browser: "tablet")
    tablet.click("Send round 2")
    tablet.click("I accept the $150.00 fee for this extra round")
    for (tab, button) in [(copy phone, confirming), (copy tablet, "Send to Wren")] {
      tab.set_network(:late_request(5s))
      tab.click(button)
    }

    laptop.click(confirming)
    is_reposted = each(false, true)
    if is_reposted { cast.wren.send(cast.posting(careless)) }
    refusal = if is_reposted { "posted a newer draft since" } else { "already been sent back" }
    for tab in [phone, tablet] {
      expect becomes_true(10s, () => tab.has_text(css("body"), refusal))
    }

    expect mail_to(since, "Wren").size == 1
    expect shown(cast.wren.open_tab("/projects/{cast.id}?draft=2"), ".sent-back")
      == "¶ 3|Cut|Legal|Free delivery."
    expect cast.wren.open_tab("/projects/{cast.id}/rounds").texts(css(".stats dd"))
      == ["1", "0", "0", "$0.00"]
  })
}

test "a mark that comes while the dialog is open stops the lead's press, once" {
  play(() => {
    cast = with_careless_draft()
    lee = choose_item_3(cast, "laptop")
    cast.mark(cast.rae, 1, cut())
    wait(each(0s, 5s))  // The press may come before the page has heard, or after.
    lee.click(confirming)
    wait(5s)
    expect cast.draft().is_open and lee.has_text(css(".cost"), "1 mark will go unsent")
    lee.click(confirming)
    expect cast.draft().send_back?.items == [3]
  })
}

test "the dialogs on a draft with outstanding items keep their cost and buttons in view" {
  set_time_limit(2m)
  play(() => {
    cast = with_round()
    cast.wren.send(cast.posting("Since 1949.\n\nFree delivery."))
    cast.mark(cast.rae, 1, cut("Dated"))
    cast.mark(cast.sam, 1, cut("Dull"))
    expect_in_view(cast.lee.open_tab("/projects/{cast.id}"), [
      LeadDialog { opening, accepting: confirming },
      LeadDialog { opening: "Send round 2", accepting: "Send to Wren" },
      LeadDialog { opening: "Approve as it is", accepting: "Approve" },
    ])
  })
}

// A scene counts CPU time too strictly for texts of full length, so test/largest_send_back.mjs has
// those.
test "200 declined items can be sent back, read and answered again" {
  set_time_limit(2m)
  play(() => {
    cast = with_team(included_rounds: 1)
    numbers = List.filled_by(200, index => index + 1)
    text = numbers.map(number => "Anvil {number}.").join("\n\n")
    cast.wren.send(cast.posting(text))
    for paragraph in numbers {
      place = Place { project_id: cast.id, draft: 1, paragraph }
      cast.rae.send(Server.reviews.mark(place, Seen.of(none), change("Bolder {paragraph}")))
    }

    cast.lee.send(cast.sending())
    cast.wren.send(cast.answering(text, numbers.map(number => declined(number, "𝔫𝔬 {number}"))))
    lee = cast.lee.open_tab("/projects/{cast.id}")
    lee.click(opening)
    lee.click("Choose all")
    lee.click(confirming)
    lee.close()

    wren = cast.wren.open_tab("/projects/{cast.id}/write")
    expect wren.texts(css(".sent-back .comment")) == numbers.map(number => "Bolder {number}")
    wren.click("Post draft 3")
    expect cast.draft(3).follow_up == cast.draft(2).follow_up
  })
}
