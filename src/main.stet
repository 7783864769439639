// Starts the server, which embeds the built page. Its settings are HOST, PORT, HOSTS, DATA,
// STET_BEHIND_PROXY, ADMIN_EMAIL, ADMIN_PASSWORD and those in mail_settings.stet.

import cores
import net { Net }
import settings
import system
import server/backend
import server/built_page
import server/compression
import server/config
import server/earlier_pages
import server/http
import server/jobs
import server/members
import server/private_rows
import server/saved_state
import ./access
import ./account
import ./account_mail
import ./drafts
import ./invitations
import ./lead_requests
import ./notices
import ./pending_mail { PendingMail }
import ./people
import ./reset
import ./rounds
import ./routes
import ./secrecy  // so that a release proves it
import ./send_backs
import ./state { database }
import ./team

// The only way to look inside a saved ballot is through a function that refuses the writer.
claim never uses private_rows.read_as except [access.client_side]

// Only these mutations send mail about a project. List another only once secrecy.stet has it, and
// never one that marks, picks or finishes, since any mail at all would show that it had happened.
claim never uses PendingMail.add except [
  drafts.post,
  invitations.invite,
  lead_requests.ask,
  lead_requests.complete,
  rounds.send,
  rounds.approve,
  send_backs.send,
  team.make_lead,
]

// Nor is there another way to queue or send mail, but for the codes and links for accounts.
claim never uses jobs.Queue.add except [
  state.State.add_to_change,
  account.join,
  people.NewAccount.save,
  reset.send_link,
]

claim never uses Net.connect except [notices.send, account_mail.send_codes, account_mail.send_links]

// Any other way to disable an account would leave its invitations open.
claim never uses members.disable except [people.set_disabled]

fn main() {
  system.private_file_modes()  // so that this machine's other users can't read what it saves
  host = settings.host("HOST") else "127.0.0.1"
  port = settings.port("PORT") else 8080
  routes.config().validate(host)  // so that a bad setting stops it before it upgrades the data
  var page = built_page.load()
  with saved_state.Store = database.open(state.store_options) {
    // After a deploy, a returning visitor then downloads only what has changed in the scripts.
    earlier_pages.remember(edit page, database.upload_folder().path)
    people.add_first_admin()
    people.withdraw_invitations_of_disabled()

    // Up to four cores serve requests. They share what's provided above, and each has its own
    // copy of anything that's created inside this call (stet doc SERVICE.cores).
    cores.each(config.core_count(port), _ => {
      http.serve(
        host,
        port,
        routes.config(),
        routes.identify,
        backend.error_response,
        store: database.upkeep(),
        router => {
          routes.add(edit router)

          router.public_page("GET /*", page)
          router.health("/healthz", () => true)
        },
        order: compression.Gzipped(),
      )
    })
  }
}
