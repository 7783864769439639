// Ending or finishing a review while a comment is still being typed, through the page.
import test_tabs { BrowserTab, css }
import server/scenarios { wait }
import ./ballot { change, cut }
import ./cast { careless, Cast, with_careless_draft, with_draft, with_round, with_team }
import ./main { play }
import ./screens { expect_in_view, LeadDialog }

with scenarios, test_tabs

const finishing = "I've finished reviewing"

fn warning(paragraphs: Str) -> Text { "Your unsaved words on {paragraphs} won't be sent." }

fn has_rae_finished(cast: Cast) -> Bool {
  cast.lee.open_tab("/projects/{cast.id}").is_visible("Rae has finished")
}

test "the lead is warned of an unsaved comment, and may go back and save it or go on" {
  play(() => {
    cast = with_draft()
    cast.mark(cast.rae, 3, cut())
    lee = cast.lee.open_tab("/projects/{cast.id}")
    lee.click("Change paragraph 1")
    lee.type("Comment", "Say forged in Ohio")
    for button in ["Send round 1", "Approve as it is"] {
      lee.click(button)
      expect lee.has_text(css("dialog"), warning("paragraph 1"))
      lee.click("Go back")
    }

    is_saved = each(true, false)
    if is_saved { lee.click("Save my mark") }
    lee.click("Send round 1")
    expect lee.has_text(css("dialog"), "unsaved") != is_saved
    lee.click("Send to Wren")
    expect (cast.draft().round?.items else []).map(it => (it.paragraph, it.instruction))
      == if is_saved { [(1, change("Say forged in Ohio")), (3, cut())] } else { [(3, cut())] }
  })
}

test "a reviewer is warned of an unsaved comment before they finish, and not once it's canceled" {
  play(() => {
    cast = with_draft()
    rae = cast.rae.open_tab("/projects/{cast.id}")
    rae.click("Change paragraph 2")
    rae.type("Comment", "It was 1952")
    rae.click(finishing)
    expect rae.has_text(css("dialog"), warning("paragraph 2"))
    rae.click("Go back")
    expect rae.value("Comment") == "It was 1952" and not has_rae_finished(cast)

    is_canceled = each(true, false)
    if is_canceled { rae.click("Cancel") }
    rae.click(finishing)
    if not is_canceled { rae.click("Finish anyway") }
    expect has_rae_finished(cast)

    wait(1s)
    rae.click("I have more to add")
    expect not has_rae_finished(cast)
  })
}

// What the lead does with one form.
table Typing    | is_unsaved: Bool {
  nothing       | false
  opens         | false
  types         | true
  erases        | false
  types_spaces  | false
  changes_radio | false
  saves         | false
  cancels       | false
  is_refused    | true
}

// Somewhere to look before pressing, none of which is a reload.
type Detour = stays | other_pane | other_screen | earlier_draft

data Plan { marks: (Typing, Typing), own_words: Typing, detour: Detour }

fn act(tab: BrowserTab, paragraph: Int, is_own_words: Bool, typing: Typing) {
  if typing is :nothing { return }
  opening = if is_own_words { "Use my own words for" } else { "Change" }
  form: Text =
    "#paragraph-{paragraph} {if is_own_words { ".margin > form" } else { ".margin > div form" }}"
  field = css("{form} textarea")
  tab.click("{opening} paragraph {paragraph}")
  saved = tab.value(field)
  if typing is :types | :erases | :cancels | :is_refused { tab.type(field, "My words") }
  match typing {
    :erases => tab.type(field, saved)
    :types_spaces => tab.type(field, "{saved} \n")
    :changes_radio => tab.click(css("{form} input[value=cut]"))
    :saves => {
      tab.type(field, "Warmer")
      tab.click(css("{form} button.primary"))
    }
    :cancels => tab.click(css("{form} button", text: "Cancel"))
    :is_refused => {
      tab.paste(field, "x".repeat(1_001))
      tab.click(css("{form} button.primary"))
    }
    else => {}
  }

  wait(1s)
}

// The lead has saved a comment on paragraph 1, and none on paragraph 2, where they may also word a
// pick. Rae's mark there is the one that they'd save, so it stays settled.
fn expect_warnings(plan: Plan) {
  play(() => {
    cast = with_careless_draft()
    cast.mark(cast.lee, 1, change("Bolder"))
    cast.mark(cast.rae, 2, change("Warmer"))
    lee = cast.lee.open_tab("/projects/{cast.id}")
    act(lee, 1, false, plan.marks.0)
    act(lee, 2, false, plan.marks.1)
    act(lee, 2, true, plan.own_words)
    clicks: List<Text> = match plan.detour {
      :stays => []
      :other_pane => ["Answers", "Text and marks"]
      :other_screen => ["Team", "Draft"]
      :earlier_draft => ["Changes since draft 1", "Look back at draft 1", "Go to the latest draft"]
    }

    for link in clicks { lee.click(link) }
    expected: List<Text> = match (
      plan.marks.0.is_unsaved,
      plan.marks.1.is_unsaved or plan.own_words.is_unsaved,
    ) {
      (true, true) => [warning("paragraphs 1 and 2")]
      (true, false) => [warning("paragraph 1")]
      (false, true) => [warning("paragraph 2")]
      (false, false) => []
    }

    for button in ["Send round 2", "Approve as it is", "Send back, free"] {
      lee.click(button)
      expect lee.texts(css("dialog p", showing: "unsaved")) == expected
      lee.click("Go back")
    }
  })
}

test "each dialog names just the paragraphs with words that are neither saved nor canceled" (
  plan: Plan,
) {
  set_time_limit(5m)
  expect_warnings(plan)
}

test "that holds for each way of leaving each form" {
  set_time_limit(5m)
  (typing, detour) = (Typing.all[each(0..Typing.all.size)], each(Detour.stays, Detour.other_screen))
  expect_warnings(Plan { marks: (typing, :nothing), own_words: typing, detour })
}

test "words that were discarded, or were for an earlier draft, bring no warning" {
  play(() => {
    cast = with_draft()
    rae = cast.rae.open_tab("/projects/{cast.id}")
    rae.click("Change paragraph 2")
    rae.type("Comment", "It was 1952")
    if each(true, false) {
      for button in ["Team", "Draft", "Discard"] { rae.click(button) }
    } else {
      cast.wren.send(cast.posting(careless))
      wait(5s)
      rae.click("Read draft 2")
    }

    wait(5s)
    rae.click(finishing)
    expect has_rae_finished(cast)
  })
}

test "words on paragraph 12 aren't taken for paragraph 1's or 2's, or for another project's" {
  play(() => {
    cast = with_team()
    for project in [copy cast, cast.second_project()] {
      cast.wren.send(project.posting("Buy.\n\n".repeat(12)))
    }

    lee = cast.lee.open_tab("/projects/{cast.id}")
    lee.click("Change paragraph 12")
    lee.type("Comment", "Bolder")

    // After a look at another screen, only the device has the words.
    if each(false, true) {
      for link in ["Team", "Draft"] { lee.click(link) }
    }

    lee.click("Approve as it is")
    expect lee.texts(css("dialog p", showing: "unsaved")) == [warning("paragraph 12")]
    for button in ["Go back", "Projects", "Brochure", "Approve as it is"] { lee.click(button) }
    expect lee.is_visible("Approve draft 1 as final?")
      and not lee.has_text(css("dialog"), "unsaved")
  })
}

test "the warning stays in view with the cost and the buttons, however many paragraphs it names" {
  set_time_limit(5m)
  play(() => {
    cast = with_round()
    count = each(1, 40)
    cast.wren.send(cast.posting("Free delivery.\n\n".repeat(40)))
    cast.mark(cast.rae, 1, cut("Dated"))
    cast.mark(cast.sam, 1, cut("Dull"))
    lee = cast.lee.open_tab("/projects/{cast.id}")
    for paragraph in 1..=count {
      lee.click("Change paragraph {paragraph}")
      lee.paste(css("#paragraph-{paragraph} textarea"), "Bolder")
    }

    dialogs = [
      LeadDialog { opening: "Send back, free", accepting: "Send back to Wren" },
      LeadDialog { opening: "Send round 2", accepting: "Send to Wren" },
      LeadDialog { opening: "Approve as it is", accepting: "Approve" },
    ]
    expect_in_view(lee, dialogs, also: [css("dialog p", showing: "unsaved")])
  })
}
