// A draft is drawn as a sheet of numbered paragraphs, each with a margin for what's said about it.

pub view Sheet(children: view(), ...ol) {<ol class="card sheet" ...>children()</ol>}

pub view Paragraph(number: Int, text: Str, children: view(), ...li) {
  <li id="paragraph-{number}" tabindex="-1" ...>
    <span class="numeral">{number}</span>
    <p class="copy">{text}</p>
    <div class="margin">children()</div>
  </li>
}

pub view PlainSheet(paragraphs: [Text]) {
  <Sheet class="no-margin">
    for index, text in paragraphs key index { <Paragraph number={index + 1} text={text}/> }
  </Sheet>
}
