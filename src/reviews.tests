import tasks
import server/scenarios
import ./ballot { change, cut, keep }
import ./cast { with_draft }
import ./main { play }
import ./team

with scenarios

test "the writer can't read, make or settle a mark, and a reviewer can't settle" {
  play(() => {
    cast = with_draft()
    cast.mark(cast.rae, 1, cut("Dull"))
    expect cast.wren.send(Server.reviews.get(cast.id, none)) is none
    expect cast.wren.send(Server.reviews.mark(cast.place(1), Seen.of(none), keep())) fails e
      and e.message == "Only the client's reviewers can do that."
    expect cast.wren.send(Server.reviews.set_finished(cast.id, 1, true)) fails e
      and e.kind is :forbidden
    for other in [copy cast.wren, copy cast.rae] {
      expect other.send(cast.settling(1, keep())) fails e
        and e.message == "Only the lead reviewer can do that."
    }
  })
}

test "three reviewers who mark a paragraph at once are all heard" {
  play(() => {
    cast = with_draft()
    reviewers = [copy cast.lee, copy cast.rae, copy cast.sam]
    place = cast.place(1)
    simulate(only: [], () => {
      _ = tasks.map_index(
        3,
        i => reviewers[i].send(Server.reviews.mark(place, Seen.of(none), change("{i}"))),
      )
    })

    comments = cast.paragraph(1).debate.marks.map(mark => mark.instruction.comment)
    expect comments.sorted() == ["0", "1", "2"]
  })
}

test "an objection that races a pick is never settled by it" {
  play(() => {
    cast = with_draft()
    cast.mark(cast.lee, 1, keep())
    cast.mark(cast.rae, 1, cut())
    callers = [copy cast.lee, copy cast.sam]
    racing = [cast.settling(1, cut()), cast.marking(cast.sam, 1, keep("It's the law"))]
    replies = simulate(only: [], () => tasks.map_index(2, i => callers[i].post_call(racing[i])))
    expect replies[1].status() == 200
    expect cast.paragraph(1).standing
      == if replies[0].status() == 200 { :reopened } else { :disputed }
  })
}

test "a screen that's behind can't settle a paragraph, or overwrite its owner's mark" {
  play(() => {
    cast = with_draft()
    cast.mark(cast.rae, 1, change("Warmer "))
    cast.mark(cast.lee, 1, change("Warmer"))
    expect cast.paragraph(1).standing == :agreed
    settling = cast.settling(1, keep())
    cast.mark(cast.sam, 1, cut("Not true"))
    expect cast.lee.send(settling) fails e and e.message.contains("marks have changed")
    expect cast.sam.send(Server.reviews.mark(cast.place(1), Seen.of(none), keep())) fails e
      and e.message.contains("on another screen")
    expect cast.paragraph(1).standing == :disputed
  })
}

test "only a paragraph of the open draft can be marked, and a replaced draft keeps its marks" {
  play(() => {
    cast = with_draft()
    for paragraph in [0, 5] {
      expect cast.rae.send(Server.reviews.mark(cast.place(paragraph), Seen.of(none), cut())) fails e
        and e.message == "There's no such paragraph."
    }

    cast.mark(cast.rae, 1, cut())
    late = Server.reviews.mark(cast.place(1), Seen.of(none), keep())
    cast.wren.send(cast.posting("Better"))
    expect cast.sam.send(late) fails e and e.message.contains("newer draft")
    expect cast.paragraph(1).standing == :unmarked
    first = cast.sam.send(Server.reviews.get(cast.id, 1)) else never
    expect first.paragraphs[0].outcome == cut()
  })
}

test "removing a reviewer doesn't settle their disagreement" {
  play(() => {
    cast = with_draft()
    cast.mark(cast.lee, 1, keep())
    cast.mark(cast.rae, 1, cut())
    cast.lee.send(Server.team.remove(cast.id, cast.id_of("Rae")))
    expect cast.paragraph(1).standing == :disputed
    expect cast.rae.send(Server.reviews.get(cast.id, none)) fails e and e.kind is :not_found
  })
}

test "a comment that's only a wide space doesn't take the place of a colleague's" {
  play(() => {
    cast = with_draft()
    cast.mark(cast.rae, 1, cut("\u{3000}"))
    cast.mark(cast.sam, 1, cut("Legal says so"))
    expect cast.paragraph(1).outcome == cut("Legal says so")
  })
}

test "no space counts as a comment, or as part of one at its ends" {
  for code in 0..=0xffff {
    letter = Char.of(u32(code)) else continue
    if "{letter}".is_blank() {
      expect cut("{letter} {letter}").as_saved() == cut()
    } else {
      expect change("{letter}").as_saved() == change("{letter}")
    }

    if letter.is_space() {
      expect change("{letter}A b{letter}").as_saved() == change("A b")
    }
  }
}
