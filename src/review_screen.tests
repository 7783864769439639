// Marking and settling, through the page.
import test_tabs { css }
import server/scenarios { becomes_true, wait }
import ./ballot { change, cut, Instruction, keep, Verdict }
import ./cast { with_draft }
import ./main { play }

with scenarios, test_tabs

test "a reviewer marks, comments and unmarks, and a change has to say what to change" {
  play(() => {
    team = with_draft()
    rae = team.rae.open_tab("/projects/{team.id}")
    rae.click("Keep paragraph 1")
    rae.click("Change paragraph 2")
    rae.click("Save my mark")
    expect rae.is_visible("Say what should change.")
    rae.type("Comment", "It was 1952")
    rae.click("Save my mark")
    rae.click("Cut paragraph 3")
    rae.click("Comment on paragraph 3")
    rae.type("Comment", "We charge now")
    rae.click("Save my mark")
    rae.click("Cut paragraph 4")
    rae.click("Unmark paragraph 4")

    expect rae.texts(css(".voice .verdict")) == ["Keep", "Change", "Cut"]
    expect rae.texts(css(".voice .comment")) == ["It was 1952", "We charge now"]
    expect rae.texts(css(".struck .copy")) == ["Free delivery."]
    expect team.paragraph(3).outcome == cut("We charge now")
  })
}

test "a reviewer ends a disagreement by agreeing with a colleague" {
  play(() => {
    team = with_draft()
    team.mark(team.rae, 2, change("Say 1952"))
    team.mark(team.sam, 2, change("Say 75 years"))
    sam = team.sam.open_tab("/projects/{team.id}")
    expect sam.texts(css(".who")) == ["Rae", "You"] and not sam.is_visible("Use this")
    expect sam.texts(css(".unsettled .copy")) == ["Since 1949."]
    expect not sam.is_visible("In this round")
    sam.click("Agree with Rae on paragraph 2")
    sam.click("Replace it")
    expect sam.is_visible("2 agree") and sam.count(css(".unsettled")) == 0
    expect sam.is_visible("In this round")
  })
}

test "the lead picks a mark or words their own, and a new objection reopens the paragraph" {
  play(() => {
    team = with_draft()
    team.mark(team.rae, 1, change("Warmer"))
    team.mark(team.sam, 1, keep())
    lee = team.lee.open_tab("/projects/{team.id}")
    lee.click("Use this: Rae on paragraph 1")
    expect lee.texts(css(".chosen .who")) == ["Rae"]
      and lee.texts(css(".overruled .who")) == ["Sam"]
    lee.click("Undo the pick for paragraph 1")
    expect lee.is_visible("Reviewers disagree")

    lee.click("Use my own words for paragraph 1")
    lee.type("Comment", "A little warmer")
    lee.click("Settle on this")
    expect team.paragraph(1).outcome == change("A little warmer")

    team.mark(team.sam, 1, cut("Legal objects"))
    expect becomes_true(5s, () => lee.is_visible("Marks changed since it was settled"))
    wait(1s)
    lee.click("Use this: the earlier pick for paragraph 1")
    expect lee.texts(css(".chosen .comment")) == ["A little warmer"]
  })
}

test "a reviewer says that they've finished, and can take that back" {
  play(() => {
    team = with_draft()
    sam = team.sam.open_tab("/projects/{team.id}")
    sam.click("I've finished reviewing")
    expect sam.texts(css(".reviewers .badge")) == ["Rae is reviewing", "Sam has finished"]
    wait(1s)
    sam.click("I have more to add")
    expect sam.texts(css(".reviewers .badge")) == ["Rae is reviewing", "Sam is reviewing"]
  })
}

test "the lead's change doesn't turn into a cut because the reviewers agree while they type" {
  play(() => {
    team = with_draft()
    team.mark(team.rae, 1, cut())
    team.mark(team.sam, 1, keep())
    lee = team.lee.open_tab("/projects/{team.id}")
    lee.click("Use my own words for paragraph 1")
    lee.type("Comment", "Make it warmer")
    team.mark(team.sam, 1, cut())
    wait(5s)
    expect lee.is_checked(css("input[value=change]"))
  })
}

test "the lead's own words don't overrule an objection that came in while they typed" {
  play(() => {
    team = with_draft()
    team.mark(team.rae, 1, cut())
    team.mark(team.sam, 1, keep())
    lee = team.lee.open_tab("/projects/{team.id}")
    lee.click("Use my own words for paragraph 1")
    lee.type("Comment", "Make it warmer")
    team.mark(team.sam, 1, keep("Legal needs these exact words"))
    wait(5s)
    lee.click("Settle on this")
    expect team.paragraph(1).standing == :disputed
  })
}

test "however a mark changes while the lead words a pick, they're told, and their form stands" {
  play(() => {
    team = with_draft()
    opinions: List<Instruction?> = [none, keep("Fine"), change("Shorter"), cut("Dated")]
    (before, after) = (opinions[each(0..4)], opinions[each(0..4)])
    team.mark(team.rae, 1, cut())
    team.mark(team.sam, 1, before)
    lee = team.lee.open_tab("/projects/{team.id}")
    lee.click("Use my own words for paragraph 1")
    verdict = Verdict.all.first_where(it => lee.is_checked(css("input[value={it.name}]")))
      else panic("one is chosen from the start")
    if verdict is :change or each(true, false) { lee.type("Comment", "My words") }
    meant = Instruction { verdict, comment: lee.value("Comment") }

    team.mark(team.sam, 1, after)
    wait(5s)
    if after != before {
      lee.click("Settle on this")
      expect team.paragraph(1).debate.pick is none
      expect lee.has_text(css("form"), "has changed")
      wait(1s)
    }

    lee.click("Settle on this")
    expect team.paragraph(1).outcome == meant
  })
}

test "a comment that's half written outlasts a look at what has changed" {
  play(() => {
    team = with_draft()
    team.wren.send(team.posting("Better."))
    rae = team.rae.open_tab("/projects/{team.id}")
    rae.click("Change paragraph 1")
    rae.type("Comment", "Go back to")
    rae.click("Changes since draft 1")
    rae.click("Text and marks")
    expect rae.value("Comment") == "Go back to"
  })
}

test "nothing else that the lead does on the screen loses the mark that they're writing" {
  play(() => {
    team = with_draft()
    team.wren.send(team.posting("Better.\n\nShorter."))
    team.mark(team.rae, 1, cut("Dated"))
    team.mark(team.sam, 1, cut("Dull"))
    lee = team.lee.open_tab("/projects/{team.id}")
    lee.click("Change paragraph 1")
    lee.type("Comment", "Warmer")
    detour = each(
      "Changes since draft 1, Text and marks",
      "Use my own words for paragraph 1, Cancel",
      "Use my own words for paragraph 1, Settle on this",
      "Use this: Sam on paragraph 1, Undo the pick for paragraph 1",
      "Cut paragraph 2, Unmark paragraph 2",
      "Send round 1, Go back",
      "Approve as it is, Go back",
    )
    for button in detour.split_text(", ") {
      lee.click(button)
      wait(1s)
    }

    lee.click("Save my mark")
    expect team.paragraph(1).my_mark == change("Warmer")
  })
}

const unsaved = "You typed this earlier, and it hasn't been saved."

test "an unsaved comment is quoted if the review ends, whichever view is showing" {
  play(() => {
    team = with_draft()
    team.wren.send(team.posting("Better."))
    team.mark(team.sam, 1, cut())
    rae = team.rae.open_tab("/projects/{team.id}")
    rae.click("Change paragraph 1")
    rae.type("Comment", "Go back to")
    rae.click(each("Text and marks", "Changes since draft 1"))
    match each("sent", "approved", "replaced") {
      "sent" => team.lee.send(team.sending())
      "approved" => team.lee.send(team.approving())
      else => team.wren.send(team.posting("Best."))
    }

    wait(5s)
    expect rae.is_visible(unsaved) and rae.is_visible("Go back to")
  })
}

test "an unsaved comment is quoted after a look back at the draft before" {
  play(() => {
    team = with_draft()
    team.wren.send(team.posting("Better."))
    rae = team.rae.open_tab("/projects/{team.id}")
    rae.click("Change paragraph 1")
    rae.type("Comment", "Go back to")
    rae.click("Changes since draft 1")
    rae.click("Look back at draft 1")
    if each(true, false) { rae.back() } else { rae.click("Go to the latest draft") }
    expect rae.is_visible(unsaved) and rae.is_visible("Go back to")
  })
}

test "a comment comes back after a reload, but not once it's been saved or canceled" {
  play(() => {
    team = with_draft()
    rae = team.rae.open_tab("/projects/{team.id}")
    rae.click("Change paragraph 1")
    rae.type("Comment", "Warmer")
    wait(5s)
    rae.reload()
    rae.click("Change paragraph 1")
    expect rae.value("Comment") == "Warmer"

    ending = each("Save my mark", "Cancel")
    if ending != "Cancel" { rae.set_network(each(:ok, :lost_reply(1))) }
    rae.click(ending)
    wait(45s)
    rae.reload()
    expect not rae.is_visible(unsaved)
    expect team.paragraph(1).outcome == if ending == "Cancel" { keep() } else { change("Warmer") }
  })
}
