// Reading a draft's answers and outstanding items, through the page.
import test_tabs { BrowserTab, css }
import server/scenarios { kill, start }
import ./answers { declined, done }
import ./ballot { change, cut }
import ./cast { faithful, with_careless_draft, with_round, with_team }
import ./main { play }
import ./screens { shown }

with scenarios, test_tabs

fn beside(tab: BrowserTab, paragraph: Int) -> Text { shown(tab, "#paragraph-{paragraph} .beside") }

const careless_items: List<Text> = [
  "¶ 3|Cut|Legal|Free delivery.|Done|Still there, though answered done",
  "¶ 4|Keep|Order today.|Was to be kept, but is reworded or gone",
]

test "after a restart, an instruction and its answer are beside the paragraph that it names" {
  play(() => {
    cast = with_round()
    cast.wren.send(cast.answering(faithful, [done(2, carried_by: 2), done(3, "Agreed")]))
    kill()
    start([])
    rae = cast.rae.open_tab("/projects/{cast.id}")
    expect rae.is_visible("Nothing is outstanding from round 1")
    expect [1, 2, 3].map(it => beside(rae, it))
      == ["", "Change|It was 1952|Done, in paragraph 2", ""]
    rae.click("Answers")
    expect rae.count(css(".outstanding")) == 0
    expect shown(rae, ".answered")
      == "¶ 2|Change|It was 1952|Since 1949.|Done, in paragraph 2|¶ 3|Cut|Legal|Free delivery.|Done: Agreed"
  })
}

test "everyone sees the outstanding items and why, before the other answers" {
  play(() => {
    cast = with_careless_draft()
    for person in [copy cast.wren, copy cast.lee, copy cast.rae, copy cast.sam] {
      tab = person.open_tab("/projects/{cast.id}")
      expect tab.is_visible("2 outstanding items from round 1")
      tab.click("See which")
      expect shown(tab, ".outstanding") == careless_items.join("|")
      expect shown(tab, ".answered") == "¶ 2|Change|It was 1952|Since 1949.|Done"
      expect tab.texts(css("article .numeral")) == ["¶ 3", "¶ 4", "¶ 2"]
    }

    rae = cast.rae.open_tab("/projects/{cast.id}")
    expect [1, 2, 3, 4].map(it => beside(rae, it))
      == ["", "", "Cut|Legal|Done|Still there, though answered done", ""]
  })
}

test "a replaced draft still shows what it declined, once and with the reason" {
  play(() => {
    cast = with_round()
    unchanged = "Anvils that last.\n\nSince 1949.\n\nOrder today."
    cast.wren.send(cast.answering(unchanged, [declined(2, "The deeds say 1949"), done(3)]))
    cast.wren.send(cast.posting(faithful))
    sam = cast.sam.open_tab("/projects/{cast.id}?draft=2")
    expect sam.is_visible("1 outstanding item from round 1")
    answer_and_status = "Declined: The deeds say 1949|The writer declined it"
    expect beside(sam, 2) == "Change|It was 1952|{answer_and_status}"
    sam.click("Answers")
    expect shown(sam, ".outstanding") == "¶ 2|Change|It was 1952|Since 1949.|{answer_and_status}"
  })
}

test "an outstanding item is beside each paragraph that has its text, and only once" {
  play(() => {
    cast = with_round()
    text = "Since 1949.\n\nAnvils that last.\n\nSince 1949.\n\nOrder today."
    cast.wren.send(cast.answering(text, [done(2, carried_by: 3), done(3)]))
    rae = cast.rae.open_tab("/projects/{cast.id}")
    note = "Change|It was 1952|Done, in paragraph 3|Still there, though answered done"
    expect [1, 2, 3, 4].map(it => beside(rae, it)) == [note, "", note, ""]
  })
}

test "a paragraph with many items shows the first five, and the rest at a press" {
  play(() => {
    cast = with_team()
    cast.wren.send(cast.posting("Buy.\n\n".repeat(6)))
    for paragraph in 1..=6 { cast.mark(cast.rae, paragraph, cut()) }
    cast.lee.send(cast.sending())
    cast.wren.send(cast.posting("Buy."))
    rae = cast.rae.open_tab("/projects/{cast.id}")
    expect rae.count(css(".beside")) == 5
    rae.click("Show all 6 items for paragraph 1")
    expect rae.count(css(".beside")) == 6
  })
}

test "the send and approve dialogs list the outstanding items, and block neither" {
  play(() => {
    (opening, confirming, outcome) = each(
      ("Send round 2", "Send to Wren", "Sent by Lee on Mar 1, 2027 · Extra, $150.00"),
      ("Approve as it is", "Approve", "Approved"),
    )
    cast = with_careless_draft()
    cast.mark(cast.rae, 1, change("Bolder"))
    lee = cast.lee.open_tab("/projects/{cast.id}")
    lee.click(opening)
    expect shown(lee, ".dropped ol") == careless_items.join("|")
    expect lee.has_text(css(".dropped"), "Going on drops any that aren't asked for afresh.")
    expect lee.is_visible("Also listed above: 2 outstanding items.")
    if opening == "Send round 2" { lee.click("I accept the $150.00 fee for this extra round") }
    lee.click(confirming)
    expect lee.is_visible(outcome)
  })
}
