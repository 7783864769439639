// The single clean list. The lead checks it before sending, and the writer works from it.
import ../../src/ballot { Instruction }
import ../../src/left_out { LeftOut }
import ../../src/rounds { Item }
import ./instructions { verdict_title, VerdictLabel }

pub view RoundList(items: [Item], paragraphs: [Text]) {
  live unlisted = paragraphs.size - items.size

  <ItemList items={items} paragraphs={paragraphs}/>
  if @unlisted == 1 { <p class="muted">"Keep the other paragraph as written."</p> }
  if @unlisted > 1 {
    <p class="muted">
      "Keep the other {@unlisted.with_noun("paragraph", "paragraphs")} as written."
    </p>
  }
}

pub view ItemList(items: [Item], paragraphs: [Text]) {
  <Rows class="round-list">
    for item in items {
      <ItemRow
        paragraph={item.paragraph}
        instruction={item.instruction}
        text={paragraphs[item.paragraph - 1]}
      />
    }
  </Rows>
}

pub view Rows(children: view(), ...ol) {<ol ...>children()</ol>}

// `text` is the paragraph that the instruction is about, and `children` goes below that.
pub view ItemRow(paragraph: Int, instruction: Instruction, text: Str, children: view()) {
  <InstructionRow paragraph={paragraph} instruction={instruction}>
    <p class="quoted">{text}</p>
    children()
  </InstructionRow>
}

view InstructionRow(
  paragraph: Int,
  instruction: Instruction,
  author: Text? = none,
  children: view(),
) {
  <li>
    <span class="numeral">"¶ {paragraph}"</span>
    <div>
      if author is some(name) {
        <div class="row">
          <VerdictLabel verdict={instruction.verdict}/>
          <span class="muted who">{name}</span>
        </div>
      } else {
        <VerdictLabel verdict={instruction.verdict}/>
      }
      if not instruction.comment.is_empty() { <p class="comment">{instruction.comment}</p> }
      children()
    </div>
  </li>
}

pub view LeftOutList(comments: [LeftOut]) {
  if comments.is_empty() { return }
  <div class="card stack left-out">
    <hgroup>
      <h3>"{comments.size.with_noun("other comment", "other comments")} won't be sent"</h3>
      <p>"These weren't overruled, but the list has only one instruction for each paragraph."</p>
    </hgroup>
    <Rows>
      for index, comment in comments key index {
        <InstructionRow
          paragraph={comment.paragraph}
          instruction={comment.instruction}
          author={comment.author}
        />
      }
    </Rows>
  </div>
}

// The list as plain text, for a writer who works in another program.
pub fn as_text(items: [Item]) -> Text {
  lines = items.map(item => {
    Instruction { verdict, comment } = item.instruction
    ending = if comment.is_empty() { Text("") } else { ": {comment}" }
    "¶ {item.paragraph} {verdict_title(verdict)}{ending}"
  })

  lines.join("\n")
}

test "the list as text has a line for each item" {
  items = [
    Item { paragraph: 2, instruction: Instruction { verdict: :change, comment: "Say 1952" } },
    Item { paragraph: 4, instruction: Instruction { verdict: :cut } },
  ]
  expect as_text(items) == "¶ 2 Change: Say 1952\n¶ 4 Cut"
}
