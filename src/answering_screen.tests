// Answering a round, through the writer's page.
import test_tabs { BrowserTab, css }
import server/scenarios { wait }
import ./answers { declined, done }
import ./ballot { change, cut }
import ./cast { careless, Cast, faithful, with_draft, with_round, with_team }
import ./main { play }
import ./screens { shown }

with scenarios, test_tabs

fn open_editor(cast: Cast) -> BrowserTab { cast.wren.open_tab("/projects/{cast.id}/write") }

fn items(tab: BrowserTab) -> List<Text> {
  tab.texts(css(".answer-fields :is(.numeral, .verdict, .comment, .quoted)"))
}

test "the writer is told which answer is at fault, and posts once they're all sound" {
  play(() => {
    cast = with_round()
    wren = open_editor(cast)
    expect items(wren).join("|")
      == "¶ 2|Change|It was 1952|Since 1949.|¶ 3|Cut|Legal|Free delivery."
    wren.type("Copy", faithful)
    wren.type("Your answer to item 2", "done")
    wren.click("Post draft 2")
    expect wren.has_text(css(".field-error"), "Item 3 needs an answer.")

    wren.type("Your answer to item 3", "declined")
    wren.type("Reason for declining item 3", "   ")
    wren.click("Post draft 2")
    expect wren.has_text(css(".field-error"), "Say why item 3 is declined.")

    wren.type("Your answer to item 3", "done")
    wren.type("Now in paragraph (optional): item 2", "4")
    wren.click("Post draft 2")
    expect wren.has_text(css(".field-error"), "Item 2 names paragraph 4")

    wren.type("Now in paragraph (optional): item 2", "2")
    expect wren.texts(css(".carried")) == ["Since 1952."]
    wren.paste("Note on item 3", "é".repeat(1_001))
    wren.click("Post draft 2")
    expect wren.has_text(css(".field-error"), "Keep a comment to 1,000 characters.")

    wren.type("Note on item 3", "Gone")
    wren.click("Post draft 2")
    expect cast.answers_on(2) == [done(2, carried_by: 2), done(3, "Gone")]
  })
}

test "one press marks the rest done, and unposted answers are kept as the copy is" {
  play(() => {
    cast = with_round()
    first = open_editor(cast)
    first.type("Copy", faithful)
    first.type("Your answer to item 2", "declined")
    first.type("Reason for declining item 2", "The deeds say 1949")
    expect first.is_visible("1 of 2 answered")
    first.click("Mark the rest done")
    wait(5s)
    first.close()

    wren = open_editor(cast)
    wren.reload()
    expect wren.is_visible("2 of 2 answered") and wren.is_disabled("Mark the rest done")
    wren.click("Post draft 2")
    expect cast.answers_on(2) == [declined(2, "The deeds say 1949"), done(3)]
    expect cast.draft().paragraphs.join("\n\n") == faithful
  })
}

test "a further draft on the same round starts from the last one's answers" {
  play(() => {
    cast = with_round()
    cast.wren.send(cast.answering(faithful, [declined(2, "The deeds say 1949"), done(3, "Gone")]))
    wren = open_editor(cast)
    expect wren.value("Your answer to item 2") == "declined"
      and wren.value("Your answer to item 3") == "done"
    expect wren.value("Reason for declining item 2") == "The deeds say 1949"
    wren.type("Your answer to item 2", "done")
    wren.click("Post draft 3")
    expect cast.answers_on(3) == [done(2), done(3, "Gone")]
    expect cast.answers_on(2) == [declined(2, "The deeds say 1949"), done(3, "Gone")]
  })
}

test "if a newer round comes while the writer types, their copy stays and their answers don't" {
  play(() => {
    cast = if each(true, false) { with_draft() } else { with_round() }
    cast.wren.send(cast.posting(faithful))
    wren = open_editor(cast)
    wren.type("Copy", "Unposted.")
    wait(5s)
    is_away = each(false, true)
    if is_away { wren.visit("/") }

    for paragraph in [2, 3] { cast.mark(cast.rae, paragraph, change("Bolder")) }
    cast.lee.send(cast.sending())
    if is_away {
      wren.visit("/projects/{cast.id}/write")
      wren.click("Continue here")
    }

    wait(5s)
    expect wren.value("Copy") == "Unposted." and wren.is_visible("0 of 2 answered")
    expect items(wren).join("|") == "¶ 2|Change|Bolder|Since 1952.|¶ 3|Change|Bolder|Order today."
    wren.click("Mark the rest done")
    wren.click("Post draft 3")
    if not is_away { wren.click("Post draft 3") }  // The first press is stopped by the news.
    expect cast.answers_on(3) == [done(2), done(3)]
  })
}

test "the writer is shown what will be outstanding, and may still post" {
  play(() => {
    cast = with_round()
    wren = open_editor(cast)
    expect shown(wren, ".forecast")
      == "¶ 2|Change|Still there|Since 1949.|¶ 3|Cut|Still there|Free delivery."
    wren.type("Copy", faithful)
    expect wren.is_visible("Nothing will be outstanding.")
    wren.type("Your answer to item 2", "declined")
    expect shown(wren, ".forecast") == "¶ 2|Change|The writer declined it|Since 1949."

    wren.type("Your answer to item 2", "done")
    wren.click("Mark the rest done")
    wren.type("Copy", careless)
    expect wren.is_visible("2 items will be outstanding. That won't stop you posting.")
    expect shown(wren, ".forecast")
      == "¶ 3|Cut|Still there, though answered done|Free delivery.|¶ 4|Keep|Was to be kept, but is reworded or gone|Order today."
    wren.click("Post draft 2")
    expect cast.outstanding_on(2) == [(3, :still_there), (4, :missing)]
  })
}

test "pasted spaces at the ends of lines change neither the forecast nor what's outstanding" {
  play(() => {
    cast = with_team()
    cast.wren.send(cast.posting("A.\n\nB.\n\nC."))
    cast.mark(cast.rae, 3, cut())
    cast.lee.send(cast.sending())
    wren = open_editor(cast)
    wren.type("Copy", "\u{a0}\u{a0}A.\n\nB.\u{3000}\n\n\u{a0}\u{a0}C.")
    wren.click("Mark the rest done")
    expect shown(wren, ".forecast") == "¶ 3|Cut|Still there, though answered done|C."
    wren.click("Post draft 2")
    expect cast.draft().paragraphs == ["A.", "B.", "C."]
    expect cast.outstanding_on(2) == [(3, :still_there)]
    cast.lee.send(cast.sending_back([3]))

    cast.wren.send(cast.posting("20\u{a0}kg"))
    expect cast.draft().paragraphs == ["20\u{a0}kg"]
  })
}
