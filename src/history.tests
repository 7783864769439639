import test_tabs { css }
import server/scenarios
import ./ballot { change, cut }
import ./cast { Cast, with_draft, with_team }
import ./main { play }

with scenarios, test_tabs

// Sends a round that cuts the first paragraph, and posts the next draft.
fn go_round(cast: Cast) {
  cast.mark(cast.rae, 1, cut())
  cast.lee.send(cast.sending())
  cast.wren.send(cast.posting("Again"))
}

test "a new project has nothing to account for" {
  play(() => {
    cast = with_team()
    rae = cast.rae.open_tab("/projects/{cast.id}/rounds")
    expect rae.texts(css(".stats dd")) == ["0", "2", "0", "$0.00"]
    expect rae.is_visible("No drafts have been posted yet.") and not rae.is_visible("Save terms")
  })
}

test "each round keeps the fee that it was sent at, and a round that's added later is free" {
  play(() => {
    cast = with_draft(included_rounds: 1)
    cast.mark(cast.rae, 2, change("Say 1952"))
    cast.mark(cast.sam, 3, change("Say where"))
    go_round(cast)
    go_round(cast)
    cast.wren.send(cast.posting("Without the typo"))

    wren = cast.wren.open_tab("/projects/{cast.id}/rounds")
    wren.type("Included rounds", "2")
    wren.type("Fee per extra round", "99.50")
    wren.click("Save terms")
    expect wren.is_visible("1 of 2 included rounds left")
    go_round(cast)
    go_round(cast)
    cast.lee.send(cast.approving())

    sam = cast.sam.open_tab("/projects/{cast.id}/rounds")
    expect sam.texts(css(".stats dd")) == ["4", "0", "2", "$249.50"]
    rows = sam.texts(css("tbody td")).filter(cell => not cell.is_empty()).join(", ")
    expect rows.replace(" Mar 1, 2027,", "").split_text(", Draft ").list() == [
      "Draft 1, Round 1 sent, 2, 1, Included",
      "2, Round 2 sent, 0, 1, $150.00",
      "3, Replaced by the writer",
      "4, Round 3 sent, 0, 1, Included",
      "5, Round 4 sent, 0, 1, $99.50",
      "6, Approved",
    ]
    sam.click("Draft 1")
    expect sam.is_visible("Say 1952") and not sam.is_visible("Copy the text")
  })
}
