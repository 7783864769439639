// Finds the comments and picks that are typed and not saved, which closing a draft would leave out.
import drafts
import locale
import unicode
import ../../src/reviews { Place, Review }

pub const field_label = "Comment"

// The names of a paragraph's two forms, under which the device keeps what's typed in them.
pub fn mark_form(place: Place) -> Text {
  "mark on draft {place.draft}, paragraph {place.paragraph}"
}

pub fn pick_form(place: Place) -> Text {
  "pick on draft {place.draft}, paragraph {place.paragraph}"
}

// The open forms that have new words. `drafts.all` only has the words that no form is showing.
var typed_in = Set<Text>()

// A form draws this for as long as it has new words.
pub view NewWords(form_name: Str) {
  task report {
    on_exit(() => { _ = @typed_in.swap_remove(form_name) })
    @typed_in.add(form_name)
    await until false
  }
}

// Spaces at a comment's ends aren't saved, so they aren't new words.
pub fn are_new(typed: Str, saved: Str) -> Bool { unicode.trim(typed) != saved }

pub fn paragraphs(project_id: Str, review: Review) -> List<Int> {
  review.paragraphs.filter_map(paragraph => {
    place = Place { project_id, draft: review.draft, paragraph: paragraph.number }
    is_unsaved = has_new_words(project_id, mark_form(place), paragraph.my_mark?.comment else "")
      or has_new_words(project_id, pick_form(place), paragraph.outcome?.comment else "")
    if is_unsaved { paragraph.number } else { none }
  })
}

fn has_new_words(project_id: Str, form_name: Str, saved: Str) -> Bool {
  @typed_in.has(form_name) or drafts.all.any(kept => {
    kept.path == "/projects/{project_id}"
      and kept.place.ends_with(form_name)
      and kept.unshown.any(field => field.label == field_label and are_new(field.text, saved))
  })
}

pub fn warning(numbers: [Int]) -> Text {
  noun = if numbers.size == 1 { "paragraph" } else { "paragraphs" }
  "Your unsaved words on {noun} {locale.list(numbers.map(number => "{number}"))} won't be sent."
}
