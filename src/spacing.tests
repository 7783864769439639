// Spaces and tabs are shown as they're saved. A scene reads any gap as one space, so these measure
// how much room the words take on a phone.
import test_tabs { BoundingBox, BrowserTab, css }
import server/scenarios { wait }
import ./ballot { change }
import ./cast { with_team }
import ./main { play }

with scenarios, test_tabs

fn on_phone(tab: BrowserTab) -> BrowserTab {
  tab.resize(390, 700)
  tab
}

test "two spaces in a row take more room than one, in copy and in a comment, and still wrap" {
  set_time_limit(2m)
  play(() => {
    team = with_team()
    (double, single) = ("i.  ".repeat(99) + "End.", "i. ".repeat(99) + "End.")
    wren = on_phone(team.wren.open_tab("/projects/{team.id}/write"))
    wren.paste("Copy", "{double}\n\n{single}")
    expect is_first_taller(wren, ".copy")
    wren.click("Post draft 1")

    team.mark(team.rae, 1, change(double))
    team.mark(team.rae, 2, change(single))
    rae = on_phone(team.rae.open_tab("/projects/{team.id}"))
    expect is_first_taller(rae, ".copy") and is_first_taller(rae, ".comment")

    lee = on_phone(team.lee.open_tab("/projects/{team.id}"))
    lee.click("Send round 1")
    expect is_first_taller(lee, "dialog .quoted") and is_first_taller(lee, "dialog .comment")
    lee.click("Send to Wren")
    wait(5s)
    expect is_first_taller(wren, ".quoted") and is_first_taller(wren, ".comment")
  })
}

fn is_first_taller(tab: BrowserTab, selector: Str) -> Bool {
  expect not tab.overflows_horizontally(css("html, .details"))
  [first, second] = tab.bounding_boxes(css(selector)) else panic("there are two")
  first.height > second.height
}
