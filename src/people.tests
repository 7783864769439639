import calls { Seen }
import tasks
import test_tabs { open_tab }
import server/scenarios { TestClient, anonymous, checkpoint, set_peer, wait }
import ./account { joined, mailed_code, signed_in }
import ./ballot { cut }
import ./cast { mail_to, start_project, with_draft }
import ./invitations
import ./main { play }
import ./people
import ./projects
import ./reset
import ./roles { Role }
import ./team
import ./reviews
import ./notices

// Returns someone whom the admin has invited, and their account's id.
pub fn invited(name: Str, role: Role = :member) -> (TestClient, Text) {
  (admin, since) = (signed_in("admin"), checkpoint())
  admin.send(Server.people.invite(name, "{name}@example.com", role))
  anonymous().send(Server.reset.set_password(mailed_code(name, since), "a-password"))
  (signed_in(name), id_of(admin, name))
}

fn id_of(staff: TestClient, name: Str) -> Text {
  everyone = staff.send(Server.people.list())
  copy (everyone.first_where(it => it.email == "{name}@example.com") else panic("not listed")).id
}

test "an admin invites someone as staff, demotes them, and disables them"
    with scenarios, test_tabs {
  play(() => {
    (office, since) = (signed_in("admin").open_tab("/account"), checkpoint())
    office.click("People")
    office.type("Their name", "ann")
    office.type("Their email", "ann@example.com")
    office.type("Their role", "staff")
    office.click("Invite")
    anonymous().send(Server.reset.set_password(mailed_code("ann", since), "a-password"))

    ann = signed_in("ann")
    expect ann.send(Server.people.list()).size == 2
    office.click("Make ann@example.com member")
    expect ann.send(Server.people.list()) fails e and e.kind is :forbidden
    office.click("Disable ann@example.com")
    expect ann.send(Server.people.list()) fails e and e.kind is :signed_out
  })
}

test "staff can't give a role, or change their equals or an admin" with scenarios {
  play(() => {
    ((ann, _), _) = (invited("ann", :staff), invited("bo", :staff))
    inviting = Server.people.invite("cy", "cy@example.com", :staff)
    expect ann.send(inviting) fails e and e.kind is :forbidden
    for person in ann.send(Server.people.list()) {
      expect ann.send(Server.people.set_disabled(person.id, true)) fails e and e.kind is :forbidden
    }
  })
}

test "an admin can disable another, even the first, but not themselves" with scenarios {
  play(() => {
    ((ann, ann_id), first) = (invited("ann", :admin), signed_in("admin"))
    ann.send(Server.people.set_disabled(id_of(ann, "admin"), true))
    expect first.send(Server.people.list()) fails e and e.kind is :signed_out
    expect ann.send(Server.people.set_disabled(ann_id, true)) fails e and e.kind is :forbidden
  })
}

// ## A disabled account's projects

test "a disabled lead's invitation ends for good, and they're only mailed once they're enabled"
    with scenarios {
  play(() => {
    (cast, kit, admin) = (with_draft(), joined("Kit"), signed_in("admin"))
    cast.lee.send(Server.invitations.invite(cast.id, "kit@example.com"))
    accepting = Server.invitations.accept(Seen.of(kit.send(Server.invitations.mine())[0]))
    wait(1m)
    since = checkpoint()

    admin.send(Server.people.set_disabled(cast.id_of("Lee"), true))
    expect kit.send(Server.invitations.mine()).is_empty()
    expect cast.lee.send(cast.handing_to("Rae")) fails e and e.kind is :signed_out
    expect kit.send(accepting) fails e and e.message == "That invitation is no longer open."
    cast.wren.send(cast.posting("Draft two"))
    expect ["lee", "rae", "sam"].map(name => mail_to(since, name).size) == [0, 1, 1]

    admin.send(Server.people.set_disabled(cast.id_of("Lee"), false))
    expect signed_in("Lee").send(Server.projects.get(cast.id)).role == :lead
    cast.wren.send(cast.posting("Draft three"))
    expect mail_to(since, "lee").map(lines => lines[0]) == ["A draft is ready to review"]
    expect kit.send(Server.invitations.mine()).is_empty()
  })
}

test "disabling withdraws just that account's invitations, on every project, and its marks stay"
    with scenarios {
  play(() => {
    (cast, admin) = (with_draft(), signed_in("admin"))
    own_project = start_project(cast.lee)
    for id in [copy cast.id, copy own_project] {
      cast.lee.send(Server.invitations.invite(id, "kit@example.com"))
    }

    cast.mark(cast.lee, 1, cut("Dated"))
    cast.lee.send(Server.team.make_lead(cast.id, cast.id_of("Rae")))
    cast.rae.send(Server.invitations.invite(cast.id, "ida@example.com"))
    for is_disabled in [true, false] {
      admin.send(Server.people.set_disabled(cast.id_of("Lee"), is_disabled))
      expect cast.rae.send(Server.team.get(cast.id)).invited == ["ida@example.com"]
      review = cast.rae.send(Server.reviews.get(cast.id, none)) else never
      expect review.paragraphs[0].outcome == cut("Dated")
    }

    expect signed_in("Lee").send(Server.team.get(own_project)).invited.is_empty()
  })
}

test "an invitation that races its sender's disabling isn't left open" with scenarios {
  play(() => {
    cast = with_draft()
    callers = [copy cast.lee, signed_in("admin")]
    racing = [
      Server.invitations.invite(cast.id, "kit@example.com"),
      Server.people.set_disabled(cast.id_of("Lee"), true),
    ]
    replies = simulate(only: [], () => tasks.map_index(2, i => callers[i].post_call(racing[i])))
    expect replies[0].status() is 200 | 401 and replies[1].status() == 200
    expect cast.rae.send(Server.team.get(cast.id)).invited.is_empty()
  })
}

test "no kind of news reaches a disabled account, even once it's enabled again" with scenarios {
  play(() => {
    (cast, admin) = (with_draft(), signed_in("admin"))
    cast.mark(cast.rae, 1, cut())
    (caller, call, name) = match each(notices.News.all) {
      :invited => (
        copy cast.wren,
        Server.invitations.invite(start_project(cast.wren), "SAM@example.com"),
        "Sam",
      )
      :posted => (copy cast.wren, cast.posting("Better"), "Sam")
      :sent => (copy cast.lee, cast.sending(), "Wren")
      :sent_back => {
        cast.lee.send(cast.sending())
        cast.wren.send(cast.posting("Careless"))
        (copy cast.lee, cast.sending_back([2]), "Wren")
      }
      :approved => (copy cast.lee, cast.approving(), "Wren")
      :lead_requested => (copy cast.wren, cast.asking_for("Rae"), "Lee")
      :made_lead => (copy cast.lee, cast.handing_to("Rae"), "Rae")
      :lead_changed => (copy cast.lee, cast.handing_to("Rae"), "Wren")
    }

    wait(1m)
    (since, id) = (checkpoint(), cast.id_of(name))
    set_peer("smtp", :down, optional: true)
    admin.send(Server.people.set_disabled(id, true))
    caller.send(call)
    admin.send(Server.people.set_disabled(id, false))
    set_peer("smtp", :ok)
    wait(20m)
    expect mail_to(since, name).is_empty()
  })
}

test "the writer can replace a disabled lead after the usual wait, and they aren't mailed"
    with scenarios {
  play(() => {
    cast = with_draft()
    wait(1m)
    since = checkpoint()
    signed_in("admin").send(Server.people.set_disabled(cast.id_of("Lee"), true))
    cast.wren.send(cast.asking_for("Rae"))
    expect cast.wren.send(cast.completing()) fails e and e.message.contains("still has time")
    wait(168h)
    cast.wren.send(cast.completing())
    expect ["lee", "rae"].map(name => mail_to(since, name).size) == [0, 1]
  })
}

test "a disabled account isn't mailed in another case of its own script" with scenarios {
  play(() => {
    (name, typed) = each(("Émile", "émile"), ("νίκος", "ΝΊΚΟΣ"))
    (wren, _, admin) = (joined("Wren"), joined(name), signed_in("admin"))
    is_disabled = each(false, true)
    admin.send(Server.people.set_disabled(id_of(admin, name), is_disabled))
    since = checkpoint()
    wren.send(Server.invitations.invite(start_project(wren), "{typed}@example.com"))
    wait(1m)
    expect since.outgoing_calls("MAIL").is_empty() == is_disabled
  })
}

test "mail that was held up isn't sent to an account that has been disabled since" with scenarios {
  play(() => {
    (cast, admin) = (with_draft(), signed_in("admin"))
    wait(1m)
    since = checkpoint()
    set_peer("smtp", :down)
    cast.wren.send(cast.posting("Better"))
    wait(1m)
    admin.send(Server.people.set_disabled(cast.id_of("Sam"), true))
    set_peer("smtp", :ok)
    wait(20m)
    expect ["rae", "sam"].map(name => mail_to(since, name).size) == [1, 0]
  })
}
