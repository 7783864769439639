// Which of a round's items a later draft leaves outstanding. This only compares whole paragraphs'
// exact text, wherever they stand. The server and the writer's preview both use it, so they agree.

pub type Why = declined | still_there | missing

// What was to become of a paragraph. To `go` is to be changed or cut, and the writer may have
// `declined` that.
pub type Plan = stay | go | declined

pub table plan_for(is_kept: Bool, is_declined: Bool) -> Plan {
  true  | _     => :stay
  false | true  => :declined
  false | false => :go
}

// All of an item that the comparison needs.
pub data PlannedItem { text: Text, plan: Plan }

// Says, for each paragraph of the old draft, why it's outstanding, or none if it isn't.
pub fn find(planned: [PlannedItem], new_texts: [Text]) -> List<Why?> {
  claim result.size == planned.size
  claim every index in 0..planned.size {
    result[index] == reason(planned[index], planned, new_texts)
  }

  // A text that was to stay can't vanish unnoticed, nor one remain that was only to go.
  claim every index in 0..planned.size {
    PlannedItem { text, plan } = planned[index]
    if result[index] is none {
      if plan is :stay {
        new_texts.has(text)
      } else {
        not new_texts.has(text) or planned.any(other => other.plan is :stay and other.text == text)
      }
    }
  }

  planned.map(paragraph => {
    kept = planned.count(other => other.plan is :stay and other.text == paragraph.text)
    found = new_texts.count(text => text == paragraph.text)
    why(paragraph.plan, is_in_excess: found > kept, is_short: found < kept)
  })
}

table why(plan: Plan, is_in_excess: Bool, is_short: Bool) -> Why? {
  :declined | _    | _    => :declined
  :go       | true | _    => :still_there
  :stay     | _    | true => :missing
  _         | _    | _    => none
}

spec fn reason(paragraph: PlannedItem, planned: [PlannedItem], new_texts: [Text]) -> Why? {
  if paragraph.plan is :declined { return :declined }

  times_kept = planned.count(other => other.plan is :stay and other.text == paragraph.text)
  times_now = new_texts.count(text => text == paragraph.text)
  if paragraph.plan is :go and times_now > times_kept { return :still_there }
  if paragraph.plan is :stay and times_now < times_kept { return :missing }
  none
}
