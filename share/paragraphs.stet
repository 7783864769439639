// The server and the writer's preview both use this, so they number a draft alike.

// Blank lines separate paragraphs. A single line break stays, as it does in an address or a list.
pub fn split(text: Str) -> List<Text> {
  var paragraphs = List<Text>(), lines = List<Text>()
  for line in text.lines() {
    if not looks_blank(line) {
      lines.push(line.trim())
    } else if not lines.is_empty() {
      paragraphs.push(lines.join("\n"))
      lines.clear()
    }
  }

  if not lines.is_empty() { paragraphs.push(lines.join("\n")) }
  paragraphs
}

// Text that's pasted from a word processor often has a no-break space on its empty lines.
fn looks_blank(line: Str) -> Bool { line.replace("\u{a0}", " ").is_blank() }

expect split(" \n\n").is_empty()
expect split("One") == ["One"]
expect split("\n One \r\n\r\n\r\nTwo\r\nlines\n\u{a0}\nThree\n") == ["One", "Two\nlines", "Three"]
