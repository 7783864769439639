// Marking and settling, through the page.
import test_tabs { css }
import server/scenarios { becomes_true, wait }
import ./ballot { change, cut, Instruction, keep, Verdict }
import ./cast { with_draft }
import ./main { play }

with scenarios, test_tabs

test "a reviewer marks, comments and unmarks, and a change has to say what to change" {
  play(() => {
    cast = with_draft()
    rae = cast.rae.open_tab("/projects/{cast.id}")
    rae.click("Keep paragraph 1")
    rae.click("Change paragraph 2")
    rae.click("Save my mark")
    expect rae.is_visible("Say what should change.")
    rae.type("Comment", "It was 1952")
    rae.click("Save my mark")
    rae.click("Cut paragraph 3")
    rae.click("Comment on paragraph 3")
    rae.type("Comment", "We charge now")
    rae.click("Save my mark")
    rae.click("Cut paragraph 4")
    rae.click("Unmark paragraph 4")

    expect rae.texts(css(".voice .verdict")) == ["Keep", "Change", "Cut"]
    expect rae.texts(css(".voice .comment")) == ["It was 1952", "We charge now"]
    expect rae.texts(css(".struck .copy")) == ["Free delivery."]
    expect cast.paragraph(3).outcome == cut("We charge now")
  })
}

test "a reviewer ends a disagreement by agreeing with a colleague" {
  play(() => {
    cast = with_draft()
    cast.mark(cast.rae, 2, change("Say 1952"))
    cast.mark(cast.sam, 2, change("Say 75 years"))
    sam = cast.sam.open_tab("/projects/{cast.id}")
    expect sam.texts(css(".who")) == ["Rae", "You"] and not sam.is_visible("Use this")
    expect sam.texts(css(".unsettled .copy")) == ["Since 1949."]
    expect not sam.is_visible("In this round")
    sam.click("Agree with Rae on paragraph 2")
    sam.click("Replace it")
    expect sam.is_visible("2 agree") and sam.count(css(".unsettled")) == 0
    expect sam.is_visible("In this round")
  })
}

test "the lead picks a mark or words their own, and a new objection reopens the paragraph" {
  play(() => {
    cast = with_draft()
    cast.mark(cast.rae, 1, change("Warmer"))
    cast.mark(cast.sam, 1, keep())
    lee = cast.lee.open_tab("/projects/{cast.id}")
    lee.click("Use this: Rae on paragraph 1")
    expect lee.texts(css(".chosen .who")) == ["Rae"]
      and lee.texts(css(".overruled .who")) == ["Sam"]
    lee.click("Undo the pick for paragraph 1")
    expect lee.is_visible("Reviewers disagree")

    lee.click("Use my own words for paragraph 1")
    lee.type("Comment", "A little warmer")
    lee.click("Settle on this")
    expect cast.paragraph(1).outcome == change("A little warmer")

    cast.mark(cast.sam, 1, cut("Legal objects"))
    expect becomes_true(5s, () => lee.is_visible("Marks changed since it was settled"))
    wait(1s)
    lee.click("Use this: the earlier pick for paragraph 1")
    expect lee.texts(css(".chosen .comment")) == ["A little warmer"]
  })
}

test "a reviewer says that they've finished, and can take that back" {
  play(() => {
    cast = with_draft()
    sam = cast.sam.open_tab("/projects/{cast.id}")
    sam.click("I've finished reviewing")
    expect sam.texts(css(".reviewers .badge")) == ["Rae is reviewing", "Sam has finished"]
    wait(1s)
    sam.click("I have more to add")
    expect sam.texts(css(".reviewers .badge")) == ["Rae is reviewing", "Sam is reviewing"]
  })
}

test "the lead's change doesn't turn into a cut because the reviewers agree while they type" {
  play(() => {
    cast = with_draft()
    cast.mark(cast.rae, 1, cut())
    cast.mark(cast.sam, 1, keep())
    lee = cast.lee.open_tab("/projects/{cast.id}")
    lee.click("Use my own words for paragraph 1")
    lee.type("Comment", "Make it warmer")
    cast.mark(cast.sam, 1, cut())
    wait(5s)
    expect lee.is_checked(css("input[value=change]"))
  })
}

test "the lead's own words don't overrule an objection that came in while they typed" {
  play(() => {
    cast = with_draft()
    cast.mark(cast.rae, 1, cut())
    cast.mark(cast.sam, 1, keep())
    lee = cast.lee.open_tab("/projects/{cast.id}")
    lee.click("Use my own words for paragraph 1")
    lee.type("Comment", "Make it warmer")
    cast.mark(cast.sam, 1, keep("Legal needs these exact words"))
    wait(5s)
    lee.click("Settle on this")
    expect cast.paragraph(1).standing == :disputed
  })
}

test "however a mark changes while the lead words a pick, they're told, and their form stands" {
  play(() => {
    cast = with_draft()
    opinions: List<Instruction?> = [none, keep("Fine"), change("Shorter"), cut("Dated")]
    (before, after) = (opinions[each(0..4)], opinions[each(0..4)])
    cast.mark(cast.rae, 1, cut())
    cast.mark(cast.sam, 1, before)
    lee = cast.lee.open_tab("/projects/{cast.id}")
    lee.click("Use my own words for paragraph 1")
    verdict = Verdict.all.first_where(it => lee.is_checked(css("input[value={it.name}]")))
      else panic("one is chosen from the start")
    if verdict is :change or each(true, false) { lee.type("Comment", "My words") }
    meant = Instruction { verdict, comment: lee.value("Comment") }

    cast.mark(cast.sam, 1, after)
    wait(5s)
    if after != before {
      lee.click("Settle on this")
      expect cast.paragraph(1).debate.pick is none
      expect lee.has_text(css("form"), "has changed")
      wait(1s)
    }

    lee.click("Settle on this")
    expect cast.paragraph(1).outcome == meant
  })
}

test "a comment that's half written outlasts a look at what has changed" {
  play(() => {
    cast = with_draft()
    cast.wren.send(cast.posting("Better."))
    rae = cast.rae.open_tab("/projects/{cast.id}")
    rae.click("Change paragraph 1")
    rae.type("Comment", "Go back to")
    rae.click("Changes since draft 1")
    rae.click("Text and marks")
    expect rae.value("Comment") == "Go back to"
  })
}

test "nothing else that the lead does on the screen loses the mark that they're writing" {
  play(() => {
    cast = with_draft()
    cast.wren.send(cast.posting("Better.\n\nShorter."))
    cast.mark(cast.rae, 1, cut("Dated"))
    cast.mark(cast.sam, 1, cut("Dull"))
    lee = cast.lee.open_tab("/projects/{cast.id}")
    lee.click("Change paragraph 1")
    lee.type("Comment", "Warmer")
    detour = each(
      "Changes since draft 1, Text and marks",
      "Use my own words for paragraph 1, Cancel",
      "Use my own words for paragraph 1, Settle on this",
      "Use this: Sam on paragraph 1, Undo the pick for paragraph 1",
      "Cut paragraph 2, Unmark paragraph 2",
      "Send round 1, Go back",
      "Approve as it is, Go back",
    )
    for button in detour.split_text(", ") {
      lee.click(button)
      wait(1s)
    }

    lee.click("Save my mark")
    expect cast.paragraph(1).my_mark == change("Warmer")
  })
}

const unsaved = "You typed this earlier, and it hasn't been saved."

test "an unsaved comment is quoted if the review ends, whichever view is showing" {
  play(() => {
    cast = with_draft()
    cast.wren.send(cast.posting("Better."))
    cast.mark(cast.sam, 1, cut())
    rae = cast.rae.open_tab("/projects/{cast.id}")
    rae.click("Change paragraph 1")
    rae.type("Comment", "Go back to")
    rae.click(each("Text and marks", "Changes since draft 1"))
    match each("sent", "approved", "replaced") {
      "sent" => cast.lee.send(cast.sending())
      "approved" => cast.lee.send(cast.approving())
      else => cast.wren.send(cast.posting("Best."))
    }

    wait(5s)
    expect rae.is_visible(unsaved) and rae.is_visible("Go back to")
  })
}

test "an unsaved comment is quoted after a look back at the draft before" {
  play(() => {
    cast = with_draft()
    cast.wren.send(cast.posting("Better."))
    rae = cast.rae.open_tab("/projects/{cast.id}")
    rae.click("Change paragraph 1")
    rae.type("Comment", "Go back to")
    rae.click("Changes since draft 1")
    rae.click("Look back at draft 1")
    if each(true, false) { rae.back() } else { rae.click("Go to the latest draft") }
    expect rae.is_visible(unsaved) and rae.is_visible("Go back to")
  })
}

test "a comment comes back after a reload, but not once it's been saved or canceled" {
  play(() => {
    cast = with_draft()
    rae = cast.rae.open_tab("/projects/{cast.id}")
    rae.click("Change paragraph 1")
    rae.type("Comment", "Warmer")
    wait(5s)
    rae.reload()
    rae.click("Change paragraph 1")
    expect rae.value("Comment") == "Warmer"

    ending = each("Save my mark", "Cancel")
    if ending != "Cancel" { rae.set_network(each(:ok, :lost_reply(1))) }
    rae.click(ending)
    wait(45s)
    rae.reload()
    expect not rae.is_visible(unsaved)
    expect cast.paragraph(1).outcome == if ending == "Cancel" { keep() } else { change("Warmer") }
  })
}
