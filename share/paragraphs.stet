// The server and the writer's preview both use this, so they number a draft alike.
import unicode

// Blank lines separate paragraphs. A single line break stays, as it does in an address or a list.
pub fn split(text: Str) -> List<Text> {
  var paragraphs = List<Text>(), lines = List<Text>()
  for line in text.lines() {
    if not line.is_blank() {
      lines.push(unicode.trim_where(line, is_any_space))
    } else if not lines.is_empty() {
      paragraphs.push(lines.join("\n"))
      lines.clear()
    }
  }

  if not lines.is_empty() { paragraphs.push(lines.join("\n")) }
  paragraphs
}

// Pasted text can have spaces of no width too. U+200C and U+200D aren't among them, since they
// shape the letter beside them.
fn is_any_space(char: Char) -> Bool {
  char.is_space() or char is '\u{200b}' | '\u{2060}' | '\u{feff}'
}

expect split(" \n\n").is_empty()
expect split("One") == ["One"]
expect split("\n One \r\n\r\n\r\nTwo\r\nlines\n\u{a0}\nThree\n") == ["One", "Two\nlines", "Three"]
