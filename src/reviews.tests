import tasks
import server/scenarios
import ./ballot { change, cut, keep }
import ./cast { with_draft }
import ./main { play }
import ./team

with scenarios

test "the writer can't read, make or settle a mark, and a reviewer can't settle" {
  play(() => {
    team = with_draft()
    team.mark(team.rae, 1, cut("Dull"))
    expect team.wren.send(Server.reviews.get(team.id, none)) is none
    expect team.wren.send(Server.reviews.mark(team.place(1), Seen.of(none), keep())) fails e
      and e.message == "Only the client's reviewers can do that."
    expect team.wren.send(Server.reviews.set_finished(team.id, 1, true)) fails e
      and e.kind is :forbidden
    for other in [copy team.wren, copy team.rae] {
      expect other.send(team.settling(1, keep())) fails e
        and e.message == "Only the lead reviewer can do that."
    }
  })
}

test "three reviewers who mark a paragraph at once are all heard" {
  play(() => {
    team = with_draft()
    reviewers = [copy team.lee, copy team.rae, copy team.sam]
    place = team.place(1)
    simulate(only: [], () => {
      _ = tasks.map_index(
        3,
        i => reviewers[i].send(Server.reviews.mark(place, Seen.of(none), change("{i}"))),
      )
    })

    comments = team.paragraph(1).debate.marks.map(mark => mark.instruction.comment)
    expect comments.sorted() == ["0", "1", "2"]
  })
}

test "an objection that races a pick is never settled by it" {
  play(() => {
    team = with_draft()
    team.mark(team.lee, 1, keep())
    team.mark(team.rae, 1, cut())
    callers = [copy team.lee, copy team.sam]
    racing = [team.settling(1, cut()), team.marking(team.sam, 1, keep("It's the law"))]
    replies = simulate(only: [], () => tasks.map_index(2, i => callers[i].post_call(racing[i])))
    expect replies[1].status() == 200
    expect team.paragraph(1).standing
      == if replies[0].status() == 200 { :reopened } else { :disputed }
  })
}

test "a screen that's behind can't settle a paragraph, or overwrite its owner's mark" {
  play(() => {
    team = with_draft()
    team.mark(team.rae, 1, change("Warmer "))
    team.mark(team.lee, 1, change("Warmer"))
    expect team.paragraph(1).standing == :agreed
    settling = team.settling(1, keep())
    team.mark(team.sam, 1, cut("Not true"))
    expect team.lee.send(settling) fails e and e.message.contains("marks have changed")
    expect team.sam.send(Server.reviews.mark(team.place(1), Seen.of(none), keep())) fails e
      and e.message.contains("on another screen")
    expect team.paragraph(1).standing == :disputed
  })
}

test "only a paragraph of the open draft can be marked, and a replaced draft keeps its marks" {
  play(() => {
    team = with_draft()
    for paragraph in [0, 5] {
      expect team.rae.send(Server.reviews.mark(team.place(paragraph), Seen.of(none), cut())) fails e
        and e.message == "There's no such paragraph."
    }

    team.mark(team.rae, 1, cut())
    late = Server.reviews.mark(team.place(1), Seen.of(none), keep())
    team.wren.send(team.posting("Better"))
    expect team.sam.send(late) fails e and e.message.contains("newer draft")
    expect team.paragraph(1).standing == :unmarked
    first = team.sam.send(Server.reviews.get(team.id, 1)) else never
    expect first.paragraphs[0].outcome == cut()
  })
}

test "removing a reviewer doesn't settle their disagreement" {
  play(() => {
    team = with_draft()
    team.mark(team.lee, 1, keep())
    team.mark(team.rae, 1, cut())
    team.lee.send(Server.team.remove(team.id, team.id_of("Rae")))
    expect team.paragraph(1).standing == :disputed
    expect team.rae.send(Server.reviews.get(team.id, none)) fails e and e.kind is :not_found
  })
}

test "a comment that's only a wide space doesn't take the place of a colleague's" {
  play(() => {
    team = with_draft()
    team.mark(team.rae, 1, cut("\u{3000}"))
    team.mark(team.sam, 1, cut("Legal says so"))
    expect team.paragraph(1).outcome == cut("Legal says so")
  })
}

test "no space counts as a comment, or as part of one at its ends" {
  for code in 0..=0xffff {
    letter = Char.of(u32(code)) else continue
    if "{letter}".is_blank() {
      expect trimmed(cut("{letter} {letter}")) == cut()
    } else {
      expect trimmed(change("{letter}")) == change("{letter}")
    }

    if letter.is_space() {
      expect trimmed(change("{letter}A b{letter}")) == change("A b")
    }
  }
}
