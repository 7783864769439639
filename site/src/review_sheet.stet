// A draft as the client's side sees it, with their marks in the margin.
import ../../src/drafts { ShownDraft }
import ../../src/projects { Overview }
import ../../src/reviews { Place, Review }
import ./followed_items { ItemsBeside }
import ./manuscript { Paragraph, Sheet }
import ./margin { Margin, Mode }
import ./review_bar { ReviewBar }

pub view ReviewSheet(project: Overview, draft: ShownDraft, review: Review) {
  if draft.is_open {
    <ReviewBar project={project} draft={draft} review={review}/>
  }
  <Sheet>
    for paragraph in review.paragraphs {
      <Paragraph
        number={paragraph.number}
        text={draft.paragraphs[paragraph.number - 1]}
        class.unsettled={paragraph.outcome is none}
        class.struck={paragraph.outcome?.verdict == :cut and draft.approval is none}
      >
        if draft.follow_up is some(follow_up) {
          <ItemsBeside
            follow_up={follow_up}
            number={paragraph.number}
            text={draft.paragraphs[paragraph.number - 1]}
          />
        }
        <Margin
          place={Place { project_id: project.id, draft: draft.number, paragraph: paragraph.number }}
          paragraph={paragraph}
          my_id={review.my_id}
          mode={mode(draft.is_open, may_decide: project.allowed.has(:decide))}
        />
      </Paragraph>
    }
  </Sheet>
}

table mode(is_open: Bool, may_decide: Bool) -> Mode {
  false | _     => :reading
  true  | false => :marking
  true  | true  => :leading
}
