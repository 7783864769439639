// Each of these plays a scene twice, changing only a secret, and fails if any query or mutation
// then tells the writer something different. They find the routes themselves, including any new
// ones.
import server/scenarios
import server/two_worlds
import ./account { signed_in }
import ./activity { Deed }
import ./ballot { change, cut }
import ./cast { careless, Cast, with_careless_draft, with_draft }
import ./main { play }

with scenarios

test "neither the writer nor an admin can tell that there's an unsent mark" {
  set_time_limit(5m)
  two_worlds.run(play, worlds => {
    cast = with_draft()
    marking = cast.marking(cast.rae, 1, cut("Dreadful"))
    _ = worlds.secretly(owner: cast.lee, outsiders: [copy cast.wren, signed_in("admin")], () => {
      cast.rae.send(Server.reviews.set_finished(cast.id, 1, true))
      cast.rae.post_call(marking)
    })
  })
}

test "the writer can't tell from a sent round that anyone was overruled" {
  set_time_limit(5m)
  two_worlds.run(play, worlds => {
    cast = with_draft()
    cast.mark(cast.rae, 1, change("Warmer"))
    _ = worlds.secretly(owner: cast.lee, outsiders: [copy cast.wren], () => {
      cast.mark(cast.sam, 1, cut("Dreadful"))
      cast.lee.post_call(cast.settling(1, change("Warmer")))
    })

    cast.lee.send(cast.sending())
    expect cast.wren.send(cast.approving()) fails e and e.kind is :forbidden
    expect cast.wren.send(Server.reviews.set_finished(cast.id, 1, true)) fails e
      and e.kind is :forbidden
  })
}

test "the writer can't tell that a draft which was sent back had any marks" {
  set_time_limit(5m)
  two_worlds.run(play, worlds => {
    cast = with_careless_draft()
    marking = cast.marking(cast.rae, 1, cut("Dreadful"))
    _ = worlds.secretly(owner: cast.lee, outsiders: [copy cast.wren], () => {
      cast.mark(cast.sam, 1, change("Bolder"))
      cast.rae.post_call(marking)
    })

    expect cast.wren.send(cast.sending_back([3, 4])) fails e and e.kind is :forbidden
    cast.lee.send(cast.sending_back([3, 4]))
    cast.wren.send(cast.posting(careless))
  })
}

// The writes that the tests above make up are refused early, as coming from a screen that's behind.
test "the writer can't tell that there are marks from the mutations that are theirs to make" {
  set_time_limit(5m)
  two_worlds.run(play, worlds => {
    cast = with_draft()
    marking = cast.marking(cast.rae, 1, cut("Dreadful"))
    _ = worlds.secretly(owner: cast.lee, outsiders: [copy cast.wren], () => {
      cast.mark(cast.sam, 1, change("Warmer"))
      cast.sam.send(Server.reviews.set_finished(cast.id, 1, true))
      cast.rae.post_call(marking)
    })

    agreed = cast.wren.send(Server.projects.get(cast.id)).terms
    better = Terms { ..agreed, included_rounds: 3 }
    expect cast.wren.send(Server.projects.change_terms(cast.id, Edit.of(agreed, better))) == better
    expect cast.wren.send(Server.team.make_lead(cast.id, cast.id_of("Rae"))) fails e
      and e.kind is :forbidden
    cast.wren.send(cast.asking_for("Sam"))
    cast.wren.send(cast.canceling())
    cast.wren.send(cast.asking_for("Rae"))
    scenarios.move_clock(168h)
    cast.wren.send(cast.completing())
    cast.wren.send(cast.posting("Better"))
  })
}

test "a writer who reviews another project can't tell from their list that theirs has moved" {
  set_time_limit(5m)
  two_worlds.run(play, worlds => {
    cast = with_draft()

    // Sam writes this one, and Wren leads it.
    other = Cast { ..cast, wren: cast.sam, lee: cast.wren }.second_project()
    cast.sam.send(other.posting("Our anvils."))
    other.mark(cast.wren, 1, cut())
    marking = cast.marking(cast.rae, 1, cut("Dreadful"))
    _ = worlds.secretly(owner: cast.lee, outsiders: [copy cast.wren], () => {
      cast.lee.send(cast.settling(2, cut()))
      cast.rae.send(Server.reviews.set_finished(cast.id, 1, true))
      cast.rae.post_call(marking)
    })

    expect cast.wren.send(Server.projects.list()).map(it => it.activity?.deed)
      == [some(Deed.reviewed(1, :marked)), some(Deed.posted(1))]
  })
}
