// Ending or finishing a review while a comment is still being typed, through the page.
import test_tabs { BrowserTab, css }
import server/scenarios { wait }
import ./ballot { change, cut }
import ./cast { Cast, with_draft }
import ./main { play }

with scenarios, test_tabs

const finishing = "I've finished reviewing"

fn warning(paragraphs: Str) -> Text { "Your unsaved words on {paragraphs} won't be sent." }

fn has_rae_finished(team: Cast) -> Bool {
  team.lee.open_tab("/projects/{team.id}").is_visible("Rae has finished")
}

test "the lead is warned of an unsaved comment, and may go back and save it or go on" {
  play(() => {
    team = with_draft()
    team.mark(team.rae, 3, cut())
    lee = team.lee.open_tab("/projects/{team.id}")
    lee.click("Change paragraph 1")
    lee.type("Comment", "Say forged in Ohio")
    for button in ["Send round 1", "Approve as it is"] {
      lee.click(button)
      expect lee.has_text(css("dialog"), warning("paragraph 1"))
      lee.click("Go back")
    }

    is_saved = each(true, false)
    if is_saved { lee.click("Save my mark") }
    lee.click("Send round 1")
    expect lee.has_text(css("dialog"), "unsaved") != is_saved
    lee.click("Send to Wren")
    expect (team.draft().round?.items else []).map(it => (it.paragraph, it.instruction))
      == if is_saved { [(1, change("Say forged in Ohio")), (3, cut())] } else { [(3, cut())] }
  })
}

test "a reviewer is warned of an unsaved comment before they finish, and not once it's canceled" {
  play(() => {
    team = with_draft()
    rae = team.rae.open_tab("/projects/{team.id}")
    rae.click("Change paragraph 2")
    rae.type("Comment", "It was 1952")
    rae.click(finishing)
    expect rae.has_text(css("dialog"), warning("paragraph 2"))
    rae.click("Go back")
    expect rae.value("Comment") == "It was 1952" and not has_rae_finished(team)

    is_canceled = each(true, false)
    if is_canceled { rae.click("Cancel") }
    rae.click(finishing)
    if not is_canceled { rae.click("Finish anyway") }
    expect has_rae_finished(team)

    wait(1s)
    rae.click("I have more to add")
    expect not has_rae_finished(team)
  })
}
