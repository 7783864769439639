// A change to what someone is deciding on stops their next press, once.
import calls { Edit }
import test_tabs { BrowserTab, css }
import server/scenarios { becomes_true, TestClient, wait }
import ./account { joined, sign_in_by_form, signed_in }
import ./ballot { cut }
import ./cast { with_draft }
import ./invitations
import ./main { play }
import ./projects
import ./terms { Terms }

with scenarios, test_tabs

const why = "has changed since you opened it"

// Changing a password on one device ends the sessions on the others.
fn end_session(tab: BrowserTab, edit device: TestClient) {
  changing = Server.account.change_password("a-password", "a-password")
  device = device.with_login(device.post_call(changing))
  expect becomes_true(1m, () => tab.is_visible("Your session has ended."))
}

fn sign_in_again(tab: BrowserTab, name: Str) {
  sign_in_by_form(tab, name, "a-password")
  wait(5s)
}

test "a comment that comes while the lead is signed out stops their next press, once" {
  play(() => {
    (opening, confirming, outcome) = each(
      ("Send round 1", "Send to Wren", "1 of 2 included rounds left"),
      ("Approve as it is", "Approve", "Approved"),
    )
    var team = with_draft()
    team.mark(team.rae, 1, cut("Dated"))
    lee = signed_in("Lee").open_tab("/projects/{team.id}", browser: "laptop")
    lee.click(opening)
    end_session(lee, edit team.lee)
    has_comment = each(true, false)
    if has_comment { team.mark(team.sam, 1, cut("Legal says this must go")) }
    sign_in_again(lee, "Lee")
    if has_comment {
      lee.click(confirming)
      expect team.draft().is_open and lee.is_visible("2 of 2 included rounds left")
      expect lee.has_text(css("dialog"), why)
      expect lee.texts(css(".left-out .comment")) == ["Legal says this must go"]
    }

    lee.click(confirming)
    expect lee.is_visible(outcome)
  })
}

test "terms that get worse while an invitee is signed out stop their next press, once" {
  play(() => {
    wren = joined("Wren")
    var phone = joined("Lee")
    terms = Terms { included_rounds: 3, extra_fee: 50 }
    id = wren.send(Server.projects.start("Home page", "Acme", terms, :usd))
    wren.send(Server.invitations.invite(id, "lee@example.com"))
    lee = signed_in("Lee").open_tab("/", browser: "laptop")
    expect lee.is_visible("Acme has 3 revision rounds included, then pays $50.00 a round.")
    end_session(lee, edit phone)
    worse = Terms { included_rounds: 0, extra_fee: 500 }
    _ = wren.send(Server.projects.change_terms(id, Edit.of(terms, worse)))
    sign_in_again(lee, "Lee")

    lee.click("Accept")
    expect phone.send(Server.projects.list()).is_empty() and lee.has_text(css("body"), why)
    expect lee.is_visible("Acme has 0 revision rounds included, then pays $500.00 a round.")
    lee.click("Accept")
    expect phone.send(Server.projects.get(id)).role == :lead
  })
}
