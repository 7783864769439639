// Sending and approving, through the page.
import test_tabs { BrowserTab, css }
import server/scenarios { becomes_true, wait }
import ./ballot { change, cut, keep }
import ./cast { with_draft, with_round, with_team }
import ./invitations
import ./main { play }
import ./screens { expect_in_view, LeadDialog }

with scenarios, test_tabs

fn listed(tab: BrowserTab) -> List<Text> {
  tab.texts(css(".round-list .numeral, .round-list .verdict, .round-list p"))
}

fn left_out(tab: BrowserTab) -> List<Text> {
  tab.texts(css(".left-out .numeral, .left-out .who, .left-out .comment"))
}

test "the lead settles and sends, and the writer's open screen gets just the clean list" {
  play(() => {
    cast = with_draft(included_rounds: 3)
    cast.mark(cast.rae, 2, change("Say 1952"))
    cast.mark(cast.sam, 2, change("Say 75 years"))
    cast.mark(cast.rae, 4, keep("Punchy"))
    cast.mark(cast.sam, 4, cut())
    cast.rae.open_tab("/projects/{cast.id}").click("I've finished reviewing")
    wren = cast.wren.open_tab("/projects/{cast.id}")
    lee = cast.lee.open_tab("/projects/{cast.id}")
    expect lee.is_visible("2 disagreements to settle")
      and lee.texts(css(".jumps a")) == ["¶ 2", "¶ 4"]
    expect lee.texts(css(".reviewers .badge")) == ["Rae has finished", "Sam is reviewing"]

    lee.click("Use this: Rae on paragraph 2")
    expect lee.is_disabled("Send round 1") and lee.is_disabled("Approve as it is")
    lee.click("Use this: Sam on paragraph 4")
    lee.click("Send round 1")
    list: List<Text> = ["¶ 2", "Change", "Say 1952", "Since 1949.", "¶ 4", "Cut", "Order today."]
    expect listed(lee) == list and listed(wren).is_empty()
    expect lee.is_visible("Still reviewing: Sam.")
    expect lee.is_visible("This uses an included round, which leaves 2.")

    lee.click("Send to Wren")
    expect becomes_true(5s, () => listed(wren) == list)
    expect wren.is_visible("Keep the other 2 paragraphs as written.")
    expect wren.is_visible("Sent by Lee on Mar 1, 2027 · Included")
    expect wren.is_visible("2 of 3 included rounds left") and wren.count(css(".pip.left")) == 2
    expect wren.is_visible("Your turn to write draft 2")
      and lee.is_visible("Wren is writing draft 2")
    wait(1s)
    wren.click("Write draft 2")
    expect listed(wren) == list
  })
}

test "of two screens that send the same round, the slower is told that it has gone" {
  play(() => {
    cast = with_draft()
    cast.mark(cast.rae, 1, cut())
    laptop = cast.lee.open_tab("/projects/{cast.id}")
    phone = cast.lee.open_tab("/projects/{cast.id}", browser: "phone")
    laptop.click("Send round 1")
    phone.click("Send round 1")
    phone.set_network(:late_request(2s))
    phone.click("Send to Wren")
    laptop.click("Send to Wren")
    expect becomes_true(10s, () => phone.has_text(css("body"), "It counted as one round."))
    expect becomes_true(10s, () => phone.is_visible("1 of 2 included rounds left"))
  })
}

test "what comes in while the lead is checking a round isn't sent unread" {
  play(() => {
    cast = with_draft()
    cast.mark(cast.rae, 1, cut())
    lee = cast.lee.open_tab("/projects/{cast.id}")
    lee.click("Send round 1")
    cast.mark(cast.sam, 1, keep())
    expect becomes_true(5s, () => lee.is_disabled("Send to Wren"))

    cast.mark(cast.sam, 1, cut("Who wrote this?"))
    wait(5s)
    lee.click("Send to Wren")
    expect lee.has_text(css("dialog"), "has changed since")
    expect lee.has_text(css("dialog"), "Who wrote this?") and not lee.is_visible("Round 1")
  })
}

test "a round is used once, whatever the network does" {
  play(() => {
    cast = with_draft()
    cast.mark(cast.rae, 1, cut())
    lee = cast.lee.open_tab("/projects/{cast.id}")
    lee.click("Send round 1")
    lee.set_network(each(:lost_request(1), :lost_reply(1), :repeat(5s)))
    lee.click("Send to Wren")
    wait(45s)
    expect lee.is_visible("1 of 2 included rounds left") and lee.is_visible("Round 1")
  })
}

test "an extra round isn't sent until the lead accepts its fee" {
  play(() => {
    cast = with_draft(included_rounds: 0)
    cast.mark(cast.rae, 1, cut())
    lee = cast.lee.open_tab("/projects/{cast.id}")
    expect lee.is_visible("No included rounds left")
      and lee.is_visible("Each further round costs $150.00")
    lee.click("Send round 1")
    lee.click("Send to Wren")
    expect not lee.is_visible("Round 1")
    lee.click("I accept the $150.00 fee for this extra round")
    lee.click("Send to Wren")
    expect lee.is_visible("Sent by Lee on Mar 1, 2027 · Extra, $150.00")

    cast.wren.send(cast.posting("Better.\n\nShorter."))
    lee.reload()
    expect lee.is_visible("Your team is reviewing draft 2") and lee.is_disabled("Send round 2")
    lee.click("Cut paragraph 2")
    lee.click("Send round 2")
    expect lee.is_visible("Keep the other paragraph as written.")
    expect not lee.is_checked("I accept the $150.00 fee for this extra round")
  })
}

test "the lead can approve in place of paying for a change, which the writer then never sees" {
  play(() => {
    cast = with_draft()
    cast.mark(cast.rae, 1, change("A quibble"))
    cast.mark(cast.rae, 2, keep("Good"))
    wren = cast.wren.open_tab("/")
    expect wren.is_visible("Acme is reviewing draft 1")
    lee = cast.lee.open_tab("/projects/{cast.id}")
    lee.click("Approve as it is")
    expect lee.is_visible("Wren will never see your team's 1 request to change or cut.")
    lee.click("Approve")
    expect becomes_true(5s, () => wren.is_visible("Approved"))
    wren.visit("/projects/{cast.id}")
    expect wren.is_visible("Lee approved this as the final copy on Mar 1, 2027.")
    expect not wren.screen().contains("quibble") and not wren.is_visible("Write draft 2")
  })
}

test "the lead isn't offered to approve a draft that has replaced the one that they read" {
  play(() => {
    cast = with_draft()
    lee = cast.lee.open_tab("/projects/{cast.id}")
    cast.wren.send(cast.posting("Anvils that rust."))
    wait(5s)
    expect not lee.is_visible("Approve as it is")

    lee.click("Read draft 2")
    expect lee.texts(css(".copy")) == ["Anvils that rust."]
    lee.click("Approve as it is")
    lee.click("Approve")
    expect lee.is_visible("Lee approved this as the final copy on Mar 1, 2027.")
  })
}

test "both dialogs show the comment that would be left out, and who hasn't joined" {
  play(() => {
    cast = with_team()
    cast.wren.send(cast.posting("One.\n\nTwo.\n\nThree."))
    cast.mark(cast.rae, 1, keep("Lovely"))
    cast.mark(cast.sam, 1, keep("But fix the typo"))
    cast.mark(cast.rae, 2, cut("Too long"))
    cast.mark(cast.sam, 2, cut("Too long"))
    cast.mark(cast.rae, 3, change("Warmer"))
    cast.mark(cast.sam, 3, cut("Dull"))
    cast.lee.send(cast.settling(3, change("Warmer")))
    cast.lee.send(Server.invitations.invite(cast.id, "kit@example.com"))

    list = "¶ 1|Keep|Lovely|One.|¶ 2|Cut|Too long|Two.|¶ 3|Change|Warmer|Three."
    lee = cast.lee.open_tab("/projects/{cast.id}")
    for button in ["Approve as it is", "Send round 1"] {
      lee.click(button)
      expect left_out(lee) == ["¶ 1", "Sam", "But fix the typo"]
      expect listed(lee).join("|") == list
      expect lee.is_visible("Also listed above: 1 comment that won't be sent.")
      expect lee.is_visible("Invited, and yet to answer: kit@example.com.")
      lee.click("Go back")
    }

    lee.click("Send round 1")
    lee.click("Send to Wren")
    wren = cast.wren.open_tab("/projects/{cast.id}")
    expect listed(wren).join("|") == list
    expect wren.texts(css(".comment")) == ["Lovely", "Too long", "Warmer"]
  })
}

test "a pick only overrules the marks that disagree, and both dialogs list the other comments" {
  play(() => {
    cast = with_draft()
    cast.mark(cast.rae, 1, keep("Legal needs these exact words"))
    cast.mark(cast.sam, 1, cut("Dull"))
    cast.mark(cast.lee, 1, keep())
    cast.mark(cast.rae, 3, cut())
    lee = cast.lee.open_tab("/projects/{cast.id}")
    picked = each("Lee", "Rae")
    lee.click("Use this: {picked} on paragraph 1")
    expect lee.texts(css(".overruled .who")) == ["Sam"]
      and lee.count(css(".badge", text: "Overruled")) == 1
    for button in ["Approve as it is", "Send round 1"] {
      lee.click(button)
      expect left_out(lee).join("|")
        == if picked == "Lee" { "¶ 1|Rae|Legal needs these exact words" } else { "" }
      lee.click("Go back")
    }

    lee.click("Send round 1")
    lee.click("Send to Wren")
    wren = cast.wren.open_tab("/projects/{cast.id}")
    kept = if picked == "Lee" {
      ""
    } else {
      "¶ 1|Keep|Legal needs these exact words|Anvils that last.|"
    }

    expect listed(wren).join("|") == "{kept}¶ 3|Cut|Free delivery."
    expect wren.received_text().contains("Legal needs") == (picked == "Rae")
    expect not wren.received_text().contains("Dull")
  })
}

test "a comment on the pick's side is listed until the lead's own words overrule it" {
  play(() => {
    cast = with_draft()
    cast.mark(cast.rae, 2, cut("Dated"))
    cast.mark(cast.sam, 2, cut("Legal objects"))
    lee = cast.lee.open_tab("/projects/{cast.id}")
    lee.click("Use this: Sam on paragraph 2")
    lee.click("Send round 1")
    expect left_out(lee) == ["¶ 2", "Rae", "Dated"]
    lee.click("Go back")

    lee.click("Use my own words for paragraph 2")
    lee.click(css("input[value=change]"))
    lee.type("Comment", "Say 1952")
    lee.click("Settle on this")
    expect lee.texts(css(".overruled .who")) == ["Rae", "Sam"]
      and lee.count(css(".badge", text: "Overruled")) == 2
    lee.click("Send round 1")
    expect left_out(lee).is_empty() and listed(lee) == ["¶ 2", "Change", "Say 1952", "Since 1949."]
  })
}

test "a comment that's left out while a dialog is open stops the lead's press, once" {
  play(() => {
    (opening, confirming, outcome) = each(
      ("Send round 1", "Send to Wren", "1 of 2 included rounds left"),
      ("Approve as it is", "Approve", "Approved"),
    )
    cast = with_draft()
    cast.mark(cast.rae, 2, cut())
    cast.mark(cast.rae, 1, keep("Lovely"))
    cast.lee.send(cast.settling(1, keep("Lovely")))
    lee = cast.lee.open_tab("/projects/{cast.id}")
    lee.click(opening)
    expect lee.count(css(".left-out")) == 0 and not lee.has_text(css("dialog"), "Invited")

    cast.mark(cast.sam, 1, keep("But fix the typo"))
    wait(each(0s, 5s))  // The press may come before the page has heard, or after.
    lee.click(confirming)
    wait(5s)
    expect lee.is_visible("2 of 2 included rounds left") and not lee.is_visible(outcome)
    expect lee.has_text(css("dialog"), "has changed since")
    expect left_out(lee) == ["¶ 1", "Sam", "But fix the typo"]

    lee.click(confirming)
    expect lee.is_visible(outcome)
  })
}

test "a long list leaves each dialog's cost and buttons in view" {
  set_time_limit(2m)
  play(() => {
    (included_rounds, cost) = each(
      (0, "I accept the $150.00 fee for this extra round"),
      (1, "This uses an included round, which leaves 0."),
    )
    cast = with_draft(included_rounds)
    for paragraph in 1..=3 {
      cast.mark(cast.rae, paragraph, change("Say more. ".repeat(60)))
    }

    expect_in_view(cast.lee.open_tab("/projects/{cast.id}"), [
      LeadDialog { opening: "Send round 1", accepting: "Send to Wren", cost },
      LeadDialog { opening: "Approve as it is", accepting: "Approve", cost: "This uses no round." },
    ])
  })
}

test "the writer can copy the round's list, and a reviewer the approved text" {
  play(() => {
    cast = with_round()
    wren = cast.wren.open_tab("/projects/{cast.id}")
    wren.click("Copy the list")
    expect wren.copied() == "¶ 1 Keep: Love it\n¶ 2 Change: It was 1952\n¶ 3 Cut: Legal"

    cast.wren.send(cast.posting("Anvils that last.\n\n\nSince 1952.\nIn Ohio.\n\nOrder today."))
    cast.lee.send(cast.approving())
    rae = cast.rae.open_tab("/projects/{cast.id}")
    rae.click("Copy the text")
    expect rae.copied() == "Anvils that last.\n\nSince 1952.\nIn Ohio.\n\nOrder today."
  })
}
