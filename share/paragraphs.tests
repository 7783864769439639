// Unicode's White_Space but for the line feed, and then the spaces that have no width.
const spaces: List<Char> = Text(
  "\t\u{b}\u{c}\r \u{85}\u{a0}\u{1680}\u{2000}\u{2001}\u{2002}\u{2003}\u{2004}\u{2005}\u{2006}"
    + "\u{2007}\u{2008}\u{2009}\u{200a}\u{2028}\u{2029}\u{202f}\u{205f}\u{3000}\u{200b}\u{2060}\u{feff}"
).chars.list()

// Each byte stands for one of the spaces.
data Line { before: List<u8>, between: List<u8>, after: List<u8>, starts_paragraph: Bool }

fn spelled(choices: [u8]) -> Text {
  choices.map(choice => Text("{spaces[Int(choice) % spaces.size]}")).join("")
}

test "spaces are dropped from the ends of every line, and kept inside it" (lines: List<Line>) {
  var text = "", expected = List<List<Text>>()
  for line in lines {
    if line.starts_paragraph or expected.is_empty() {
      text.add("{spelled(line.after)}\n")
      expected.push([])
    }

    words: Text = "20{spelled(line.between)}kg"
    text.add("{spelled(line.before)}{words}{spelled(line.after)}\n")
    expected[expected.size - 1].push(words)
  }

  expect split(text) == expected.map(paragraph => paragraph.join("\n"))
}

test "no kind of space is left out" {
  for space in spaces {
    expect split("A.\n{space}B{space}C.{space}\n{space}\nD.") == ["A.\nB{space}C.", "D."]
  }
}
