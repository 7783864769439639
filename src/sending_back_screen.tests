// Sending a draft back, through the page.
import calls { Seen }
import test_tabs { BrowserTab, css }
import server/scenarios { becomes_true, checkpoint, wait }
import ./answers { declined, faithful }
import ./ballot { change, cut }
import ./cast { careless, Cast, with_careless_draft, with_round, with_team }
import ./follow_up_screen { shown }
import ./main { play }
import ./notices { mail_to }
import ./reviews { Place }
import ./sending_screen { is_in_view, windows }

with scenarios, test_tabs

const opening = "Send back, free"
const confirming = "Send back to Wren"

fn choose_item_3(team: Cast, browser: Str) -> BrowserTab {
  tab = team.lee.open_tab("/projects/{team.id}", browser: browser)
  tab.click(opening)
  tab.click("Send back item 3")
  tab
}

test "only the lead is offered a send-back, and only while something is outstanding" {
  play(() => {
    team = with_careless_draft()
    for other in [copy team.wren, copy team.rae] {
      expect not other.open_tab("/projects/{team.id}").is_visible(opening)
    }

    expect team.lee.open_tab("/projects/{team.id}").is_visible(opening)
    team.wren.send(team.posting(faithful))
    for draft in 1..=3 {
      expect not team.lee.open_tab("/projects/{team.id}?draft={draft}").is_visible(opening)
    }
  })
}

test "the lead sends back a disputed draft, and the writer gets just the items" {
  play(() => {
    team = with_careless_draft()
    team.mark(team.rae, 1, cut("Dreadful"))
    team.mark(team.sam, 1, change("Bolder"))
    wren = team.wren.open_tab("/projects/{team.id}")
    lee = team.lee.open_tab("/projects/{team.id}")
    lee.click(opening)
    expect lee.is_disabled(confirming) and lee.count(css("dialog textarea")) == 0
    expect lee.texts(css(".cost")) == [
      "This uses no round, and costs nothing. 2 marks will go unsent, and the next draft starts unmarked.",
    ]
    lee.click("Choose all")
    lee.click(confirming)

    items = "¶ 3|Cut|Legal|Free delivery.|¶ 4|Keep|Order today."
    wait(5s)
    for tab in [copy wren, copy lee] {
      expect shown(tab, ".sent-back") == items
      expect tab.is_visible("Sent back by Lee on Mar 1, 2027 · Free")
    }

    expect lee.is_visible("Wren is writing draft 3") and not lee.is_visible(opening)
    lee.click("Text and marks")
    expect lee.is_visible("Dreadful") and not lee.is_visible("Cut paragraph 1")

    wren.click("Write draft 3")
    expect shown(wren, ".sent-back") == items and wren.is_visible("2 of 2 answered")
    wren.type("Copy", faithful)
    wren.click("Post draft 3")
    wren.click("Rounds and fees")
    expect wren.texts(css(".stats dd")) == ["1", "0", "0", "$0.00"]
    expect wren.texts(css("tbody .badge")) == ["Round 1 sent", "Sent back", "In review"]
    wren.click("Draft 2")
    expect shown(wren, ".sent-back") == items
    for secret in ["Dreadful", "Bolder", "unsent_marks\":"] {
      expect not wren.received_text().contains(secret)
    }
  })
}

test "of two send-backs and a send from three screens, only the first goes" {
  play(() => {
    team = with_careless_draft()
    team.mark(team.rae, 1, change("Bolder"))
    wait(1m)
    since = checkpoint()
    (laptop, phone) = (choose_item_3(team, "laptop"), choose_item_3(team, "phone"))
    tablet = team.lee.open_tab("/projects/{team.id}", browser: "tablet")
    tablet.click("Send round 2")
    tablet.click("I accept the $150.00 fee for this extra round")
    for (tab, button) in [(copy phone, confirming), (copy tablet, "Send to Wren")] {
      tab.set_network(:late_request(5s))
      tab.click(button)
    }

    laptop.click(confirming)
    is_reposted = each(false, true)
    if is_reposted { team.wren.send(team.posting(careless)) }
    refusal = if is_reposted { "posted a newer draft since" } else { "already been sent back" }
    for tab in [phone, tablet] {
      expect becomes_true(10s, () => tab.has_text(css("body"), refusal))
    }

    expect mail_to(since, "Wren").size == 1
    expect shown(team.wren.open_tab("/projects/{team.id}?draft=2"), ".sent-back")
      == "¶ 3|Cut|Legal|Free delivery."
    expect team.wren.open_tab("/projects/{team.id}/rounds").texts(css(".stats dd"))
      == ["1", "0", "0", "$0.00"]
  })
}

test "a mark that comes while the dialog is open stops the lead's press, once" {
  play(() => {
    team = with_careless_draft()
    lee = choose_item_3(team, "laptop")
    team.mark(team.rae, 1, cut())
    wait(each(0s, 5s))  // The press may come before the page has heard, or after.
    lee.click(confirming)
    wait(5s)
    expect team.draft().is_open and lee.has_text(css(".cost"), "1 mark will go unsent")
    lee.click(confirming)
    expect team.draft().send_back?.items == [3]
  })
}

test "the dialogs on a draft with outstanding items keep their cost and buttons in view" {
  set_time_limit(2m)
  play(() => {
    team = with_round()
    team.wren.send(team.posting("Since 1949.\n\nFree delivery."))
    team.mark(team.rae, 1, cut("Dated"))
    team.mark(team.sam, 1, cut("Dull"))
    lee = team.lee.open_tab("/projects/{team.id}")
    dialogs = [
      (opening, confirming),
      ("Send round 2", "Send to Wren"),
      ("Approve as it is", "Approve"),
    ]
    for window in windows {
      lee.resize(window.0, window.1)
      expect not lee.overflows_horizontally(css("html"))
      for (button, accept) in dialogs {
        lee.click(button)
        for target in [css(".cost"), accept, "Go back"] { expect is_in_view(lee, target, window) }
        lee.click("Go back")
      }
    }
  })
}

// A scene counts CPU time too strictly for texts of full length, so test/largest_send_back.mjs has
// those.
test "200 declined items can be sent back, read and answered again" {
  set_time_limit(2m)
  play(() => {
    team = with_team(included_rounds: 1)
    numbers = List.filled_by(200, index => index + 1)
    text = numbers.map(number => "Anvil {number}.").join("\n\n")
    team.wren.send(team.posting(text))
    for paragraph in numbers {
      place = Place { project_id: team.id, draft: 1, paragraph }
      team.rae.send(Server.reviews.mark(place, Seen.of(none), change("Bolder {paragraph}")))
    }

    team.lee.send(team.sending())
    team.wren.send(team.answering(text, numbers.map(number => declined(number, "𝔫𝔬 {number}"))))
    lee = team.lee.open_tab("/projects/{team.id}")
    lee.click(opening)
    lee.click("Choose all")
    lee.click(confirming)
    lee.close()

    wren = team.wren.open_tab("/projects/{team.id}/write")
    expect wren.texts(css(".sent-back .comment")) == numbers.map(number => "Bolder {number}")
    wren.click("Post draft 3")
    expect team.draft(3).follow_up == team.draft(2).follow_up
  })
}
