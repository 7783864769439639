// Spaces and tabs are shown as they're saved. A scene reads any gap as one space, so these measure
// how much room the words take on a phone.
import test_tabs { BoundingBox, BrowserTab, css }
import server/scenarios { wait }
import ./answers { declined, done }
import ./ballot { change, cut }
import ./cast { Cast, with_team }
import ./drafts { NewDraft }
import ./main { play }

with scenarios, test_tabs

fn on_phone(tab: BrowserTab) -> BrowserTab {
  tab.resize(390, 700)
  tab
}

test "two spaces in a row take more room than one, in copy and in a comment, and still wrap" {
  set_time_limit(2m)
  play(() => {
    cast = with_team()
    (double, single) = ("i.  ".repeat(99) + "End.", "i. ".repeat(99) + "End.")
    wren = on_phone(cast.wren.open_tab("/projects/{cast.id}/write"))
    wren.paste("Copy", "{double}\n\n{single}")
    expect is_first_taller(wren, ".copy")
    wren.click("Post draft 1")

    cast.mark(cast.rae, 1, change(double))
    cast.mark(cast.rae, 2, change(single))
    rae = on_phone(cast.rae.open_tab("/projects/{cast.id}"))
    expect is_first_taller(rae, ".copy") and is_first_taller(rae, ".comment")

    lee = on_phone(cast.lee.open_tab("/projects/{cast.id}"))
    lee.click("Send round 1")
    expect is_first_taller(lee, "dialog .quoted") and is_first_taller(lee, "dialog .comment")
    lee.click("Send to Wren")
    wait(5s)
    expect is_first_taller(wren, ".quoted") and is_first_taller(wren, ".comment")
  })
}

fn is_first_taller(tab: BrowserTab, selector: Str) -> Bool {
  expect not tab.overflows_horizontally(css("html, .details"))
  [first, second] = tab.bounding_boxes(css(selector)) else panic("there are two")
  first.height > second.height
}

// Each innermost element that shows the words, whatever its tag or class.
fn look(edit found: List<(Text, BoundingBox)>, tab: BrowserTab, place: Str, within: Str = "body") {
  expect not tab.overflows_horizontally(css("html, .details"))
  for box in tab.bounding_boxes(css("{within} :not(:has(:not(b)))", showing: "Mind")) {
    found.push((place, box))
  }
}

// Takes a project through every screen, with `gap` in all of its copy, comments, answers and notes.
fn tour(first: Cast, gap: Str) -> List<(Text, BoundingBox)> {
  cast = first.second_project(reviewers: [copy first.rae])
  words: Text = "Mind{gap}that"
  text: Text = "{words} one\n\n{words} two"
  cast.wren.send(cast.posting_draft(NewDraft { text, note: words, due: none }))
  cast.mark(cast.lee, 2, cut(words))
  cast.mark(cast.rae, 2, cut("{words} too"))
  cast.lee.send(cast.settling(1, change(words)))
  var found = List<(Text, BoundingBox)>()

  rae = on_phone(cast.rae.open_tab("/projects/{cast.id}"))
  look(edit found, rae, "the marks")
  rae.click("Agree with Lee on paragraph 2")
  look(edit found, rae, "the comment to replace", within: "dialog")
  rae.press("escape")
  rae.click("Change paragraph 1")
  rae.paste("Comment", words)
  wait(5s)
  rae.reload()
  look(edit found, rae, "an unsaved comment")
  rae.close()

  lee = on_phone(cast.lee.open_tab("/projects/{cast.id}"))
  for button in ["Approve as it is", "Send round 1"] {
    lee.click(button)
    look(edit found, lee, button, within: "dialog")
    lee.click("Go back")
  }

  cast.lee.send(cast.sending())
  cast.wren.send(cast.answering("{text}\n\n{words} three", [done(1, words, 1), declined(2, words)]))
  lee.reload()
  for pane in ["Text and marks", "Answers", "Changes since draft 1"] {
    lee.click(pane)
    look(edit found, lee, pane)
  }

  lee.click("Send back, free")
  look(edit found, lee, "the send-back dialog", within: "dialog")
  lee.close()

  cast.lee.send(cast.sending_back([1]))
  wren = on_phone(cast.wren.open_tab("/projects/{cast.id}/write"))
  look(edit found, wren, "the writer's form")
  wren.close()
  found
}

test "wherever copy, a comment, an answer or a note is shown, a wider gap takes more room" {
  set_time_limit(5m)
  play(() => {
    cast = with_team()
    narrow = tour(cast, " ")
    wide = tour(cast, each(" ".repeat(120), "\t".repeat(20)))
    expect wide.map(it => it.0) == narrow.map(it => it.0)
    var collapsed = List<Text>()
    for index, (place, box) in wide {
      was = narrow[index].1
      if box.width * box.height <= was.width * was.height { collapsed.push(place) }
    }

    expect collapsed == []
  })
}
