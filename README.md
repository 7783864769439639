# One Voice Per Round

A copywriter's approval portal. The writer posts a draft as numbered paragraphs, and the client's reviewers mark each one keep, change or cut, where the writer can't see. Their lead settles each disagreement, and then either sends one clean list, which uses a round, or approves the copy. Every screen of a project shows how many included rounds are left before extra fees begin. NOTES.md has the rules, and the questions that the spec left open.

    stet run --watch    # serves it at http://127.0.0.1:8081, and prints its mail
    stet prove --thorough && stet test --thorough --scripts

Both need Node 22.15 or later. To try it, create an account with the code that's printed, start a project and invite a lead. Then join with that address in a private window, and invite a reviewer from there. A built server starts with no settings, but nobody can join until SMTP is set, if only to `log`.

## What's proved
These are proved for every mutation, and are also checked as each change is saved.
- A round is only sent when every paragraph has one instruction: what its marks agree on, or the lead's pick. Marks that conflict have none without an up-to-date pick, and while there's a pick, nothing else can go out in its place.
- A draft has at most one round, which only the lead sends and which never changes. The rounds that are counted as used are exactly those that were sent.
- A round is free while an included one remains, and then costs the agreed fee. Once the lead has joined, the terms never get worse.
- Nobody changes someone else's mark, or any mark on a closed draft. Only the lead picks or approves, and only the writer posts a draft, which never changes.
- Nobody becomes a reviewer without an invitation to their address. Once there's a lead, only the lead invites.

It's also proved that no mark or pick makes any difference to what the writer is sent by the five queries behind a project's screens, until it's in a sent round. The compiler checks that marks can only be read through one function, which is proved to refuse the writer and strangers. The proofs assume that Stet's store works as it says.

## What's only tested
- That what's allowed works. A server that refused everything would keep the rules above.
- That a round has just the list and the fee that the lead was shown, and that the writer's list is drawn correctly from it.
- That no other query, mutation or mail tells the writer about marks, or about who has finished, and that strangers and removed reviewers get nothing of a project.
- Screens that are out of date, people acting at once, lost replies, crashes, and the largest review that the limits allow.
- Accounts, mail, and everything on the page, including its figures.

## Reading the code
Start with src/ballot.stet, which decides what a disagreement is. src/state.stet has the saved data and names its rules, src/rules.stet spells those out, and src/access.stet says who may do what. The page is in site/src/, and starts at app.stet.

The page uses Stet's look, dialogs, toasts, tabs, data table and diff view. It leaves out extra/sortable and extra/panes, since a draft is edited as one text and its screens scroll as a page, and the combobox, since suggesting people to invite would show who has an account.

## Putting it online
Stet's pages are experimental.

For a hosting service, run `stet release --verify --target x86_64-linux-gnu` and then `stet deploy docker`, which adds a Dockerfile and out/backup. Ship everything in out/, and give it these settings. `stet doc DEPLOY BACKUPS` has the rest.
- HOST=0.0.0.0 serves other machines, and PORT is 8080 by default. HOSTS lists the names that people call it by, separated by commas, such as notes.example.com or a router's nas.lan or nas.fritz.box. The server refuses any other, apart from an address or a local name such as localhost.
- STET_BEHIND_PROXY=https says that a proxy in front of it handles TLS. With no proxy, as on a local network, set it to `none`. Passwords and cookies then travel unencrypted.
- DATA is the folder that it saves in, which has to be on a disk that lasts. After the first start, set DATA_THERE=1, so that it won't start empty if that disk is missing. Back it up with `out/backup --from FOLDER --to NEW_FOLDER`, and never with cp.
- ADMIN_EMAIL and ADMIN_PASSWORD add an admin. Use an address that's yours, since its mail can reset the password. If no admin can sign in, a new address adds another. The app works without one. Admins and staff only manage accounts, and see no projects but their own. Any admin can demote or disable another.
- SMTP is the mail relay's HOST:PORT, and SMTP_LOGIN is user:password@HOST if it needs a login. MAIL_FROM is the sender's address, and SITE_URL is where a mail's links lead.
