import calls { Edit }
import server/access_test { Customer }
import server/scenarios { anonymous }
import server/two_worlds
import ./account { joined, signed_in }
import ./answers { declined }
import ./ballot { change, cut }
import ./cast { bring_in, Cast }
import ./main { play }
import ./people { invited }
import ./terms { Terms }
import ./team
import ./projects
import ./invitations
import ./reviews

// This fails if a user can see or change what's another's, or use what's only for staff. It finds
// each export by itself. The `:shared` routes are meant for everyone.
test "each route keeps users apart" with scenarios {
  set_time_limit(5m)
  access_test.run(play, set_up_users, [
    :shared("/_calls/account/join"),
    :shared("/_calls/reset/*"),
  ])
}

// A new lead's mail lists every reviewer's address, and the test takes any mail that has a leaver's
// address in it for mail to them. So people.tests tries the changes of lead instead.
test "a disabled account can't use any route, and isn't mailed" with scenarios {
  set_time_limit(5m)
  access_test.run(play, set_up_disabling, [
    :shared("/_calls/account/join"),
    :shared("/_calls/reset/*"),
    :untested("/_calls/team/make_lead /_calls/lead_requests/complete"),
  ])
}

// This is apart from the first test, in which the lead hands over and so can't remove anyone, and
// the reviewer is invited to other projects, which they rightly keep.
test "a reviewer who is removed can't use any route on the project" with scenarios {
  set_time_limit(5m)
  access_test.run(play, set_up_removal, [
    :untested("/_calls/team/make_lead /_calls/lead_requests/complete /_calls/invitations/*"),
    :untested("/_calls/account/* /_calls/people/* /_calls/reset/*"),
  ])
}

// The tests above let a `:shared` route send anything. This one plays a scene twice, changing only
// a secret, and fails if any route then sends an outsider something different.
test "only staff can tell what a member's email address is" with scenarios {
  set_time_limit(5m)
  two_worlds.run(play, worlds => {
    (admin, (bo, _)) = (signed_in("admin"), invited("bo"))
    _ = worlds.secretly_either(
      owner: admin,
      outsiders: [bo, anonymous()],
      () => admin.post_call(Server.people.invite("Ann", "ann@example.com", :member)),
      () => admin.post_call(Server.people.invite("Ann", "amy@example.com", :member)),
    )
  })
}

// List what a lower role may use after `except`, so that a route that's added later is refused too.
const only_for_admins = """
  /_calls/people/* except /_calls/people/list /_calls/people/invite /_calls/people/withdraw
  /_calls/people/set_disabled
  """

// This is called for each of two teams, on one server. If the test can't make an export work, it
// prints a line to add here, and a release waits for that.
fn set_up_users(name: Str) -> Customer { Customer { ..set_up_disabling(name), leavers: [] } }

fn set_up_disabling(name: Str) -> Customer {
  (signed_out, admin) = (joined("old-{name}"), signed_in("admin"))
  expect signed_out.post("/_calls/sign_out", "").status() == 204
  ((clerk, _), (leaver, leaver_id)) =
    (invited("clerk-{name}", :staff), invited("left-{name}", :staff))
  cast = set_up_team(name)
  bring_in(cast.lee, cast.id, leaver)
  set_up_review(cast, name)
  set_up_lead_request(cast, name)
  set_up_approval(cast, name)
  Customer {
    people: [copy cast.lee, copy cast.wren, copy cast.rae],
    staff: [copy admin, copy clerk],
    staff_only: ["/_calls/people/*"],
    refused: [
      (signed_out, "/_calls/account/my_name"),
      (clerk, only_for_admins),
      (copy cast.wren, "/_calls/rounds/* /_calls/reviews/* except /_calls/reviews/get"),
      (copy cast.rae, "/_calls/rounds/* /_calls/reviews/settle /_calls/drafts/post"),
      (copy cast.wren, "/_calls/team/make_lead /_calls/send_backs/*"),
      (copy cast.rae, "/_calls/lead_requests/* /_calls/send_backs/*"),
    ],
    leavers: [(leaver, admin.new_call(Server.people.set_disabled(leaver_id, true)))],
  }
}

fn set_up_removal(name: Str) -> Customer {
  cast = set_up_team(name)
  set_up_review(cast, name)
  set_up_lead_request(cast, name)
  set_up_approval(cast, name)
  removing = cast.lee.new_call(Server.team.remove(cast.id, cast.id_of("sam-{name}")))
  Customer { people: [copy cast.lee, copy cast.wren], leavers: [(copy cast.sam, removing)] }
}

// The lead also has an invitation to a second project.
fn set_up_team(name: Str) -> Cast {
  (wren, lee) = (joined("wren-{name}"), joined("lee-{name}"))
  (rae, sam) = (joined("rae-{name}"), joined("sam-{name}"))
  starting =
    Server.projects.start("{name} copy", name, Terms { included_rounds: 2, extra_fee: 150 }, :usd)
  id = wren.send(starting)
  terms = wren.send(Server.projects.get(id)).terms
  _ = wren.send(Server.projects.change_terms(id, Edit.of(terms, Terms {
    ..terms,
    included_rounds: 3,
  })))

  bring_in(wren, id, lee)
  bring_in(lee, id, rae)
  bring_in(lee, id, sam)
  wren.send(Server.invitations.invite(wren.send(starting), "lee-{name}@example.com"))
  Cast { id, wren, lee, rae, sam }
}

// One round has been sent, and one draft sent back. The open draft is ready for either.
fn set_up_review(cast: Cast, name: Str) {
  cast.wren.send(cast.posting("{name} draft\n\n{name} ending"))
  cast.mark(cast.rae, 1, change("{name} comment"))
  cast.mark(cast.sam, 1, cut("{name} objection"))
  cast.lee.send(cast.settling(1, change("{name} comment")))
  cast.lee.send(cast.sending())
  cast.wren.send(cast.answering("{name} draft", [declined(1, "{name} reason")]))
  cast.lee.send(cast.sending_back([1, 2]))
  cast.wren.send(cast.answering("{name} revision", [declined(1, "{name} excuse")]))
  cast.mark(cast.rae, 1, change("{name} afterthought"))
  cast.rae.send(Server.reviews.set_finished(cast.id, 3, true))
}

fn set_up_approval(cast: Cast, name: Str) {
  other = cast.second_project()
  cast.lee.send(Server.invitations.invite(other.id, "kit-{name}@example.com"))
  cast.lee.send(Server.invitations.withdraw(other.id, "kit-{name}@example.com"))
  cast.wren.send(other.posting("{name} slogan"))
  cast.lee.send(other.approving())
}

// The request is due. One on another project is completed, since the search may not get that far.
fn set_up_lead_request(cast: Cast, name: Str) {
  other = cast.second_project(reviewers: [copy cast.rae])
  cast.wren.send(cast.asking_for("rae-{name}"))
  cast.wren.send(other.asking_for("rae-{name}"))
  scenarios.move_clock(168h)
  cast.wren.send(other.completing())
}
