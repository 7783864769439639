# One Voice Per Round

A copywriter's approval portal. The writer posts a draft as numbered paragraphs, and the client's reviewers mark each one keep, change or cut, where the writer can't see. Their lead settles each disagreement, and then either sends one clean list, which uses a round, or approves the copy. The next draft answers each change and cut, the app points out what's outstanding, and the lead can send that back for free. Every screen of a project shows how many included rounds are left before extra fees begin. The first screen says what last happened on each project, with the latest first, though it never tells the writer of a mark, a pick or a finish. NOTES.md has the rules.

    stet run --watch    # serves it at http://127.0.0.1:8081, and prints its mail
    stet prove --thorough && stet test --thorough --scripts

Both need Node 22.15 or later. To try it, create an account with the code that's printed, start a project and invite a lead. Then join with that address in a private window, and invite a reviewer from there. A built server starts with no settings, but nobody can join until SMTP is set, if only to `log`.

## For clients
**The app can't know whose an account is.** It only knows that they can read mail at its address. The writer invites the first lead, so that could be a second account of the writer's, and every reviewer can read every comment. When you become the lead, check the addresses on the team screen. Remove any reviewer, and withdraw any invitation, that you don't know.

**The app only compares text.** It looks for each paragraph's exact words in the new draft, wherever they stand, and can't tell whether a change does what was asked. A change or a cut that's answered done stops being outstanding once one character differs, and a paragraph that was to be kept becomes outstanding for as little. So read the changes yourself. Spaces at the ends of a line are dropped when a draft is posted. But a draft that an earlier release saved can still have no-break or wide spaces there. It stays as saved and is compared as saved, so its paragraph won't match the same words in a later draft.

**Save a comment before you go on.** Sending, approving, sending back and finishing each warn you of words that you've typed on that screen and haven't saved. They may miss words from before a reload, or on another screen.

The writer can ask for another reviewer to take over from you. You're mailed, and have 168 hours to refuse.

## What's proved
The proofs are about the server, and not the page. They assume that Stet's store works as it says, and don't cover a call that panics. They're about accounts, and can't tell that two belong to one person.

A *query* is a call that reads, and a *mutation* is one that saves. A *pick* is the instruction that the lead has chosen for a paragraph. A review's *last step* is the mark, pick or finish that its reviewers see in their list of projects.

### For every mutation
These also cover any mutation that's added later, and are checked again as each change is saved. In data from an earlier release, only the counts of rounds and who leads are checked, when the server starts.
- A round is only sent when every paragraph has one instruction: what its marks agree on, or the lead's pick. Marks that disagree need an up-to-date pick. While there's a pick, nothing else can be sent for that paragraph.
- Adding, changing or removing a mark puts the pick out of date, unless the new mark is the same as the pick.
- A draft has at most one round, which only the lead sends and which never changes. It asks for a change or a cut, takes the next number, and says who sent it and when. The rounds that are counted as used are exactly those that were sent.
- A round is free while an included one remains, and then costs the agreed fee. Once the lead has joined, the terms never get worse.
- Only the writer posts a draft, which takes the next number and never changes. It closes only by being sent, sent back, replaced or approved, and never reopens.
- A draft after a round has exactly one answer to each of the latest round's changes and cuts, and no others, and they never change. A declined one has a reason, and only a done change names a paragraph, which the draft has.
- Only the lead sends a draft back, and only an open one. That uses no round, costs no fee and names one or more outstanding items, with no words of its own. The record of those items, who sent them back and when never changes.
- Nobody changes someone else's mark, or any mark on a closed draft, and only the lead picks.
- Only the lead approves, and only an open draft whose disagreements are all settled. That's final, and so is the record of who did it and when.
- The lead is one of the reviewers, and never the writer.
- A lead only loses their place by handing over, or when the writer completes a request for a named reviewer to take over. The request has to have been open for 168 hours. Only the writer makes one, and it can't be backdated. It ends if the lead changes or the named reviewer is removed.
- A project's start and each post are saved with their true time, which never changes. A review's last step really happened on that draft, and is saved with who took it and when.
- Nobody adds more than 100 projects and drafts in a day, by UTC.
- Nobody becomes a reviewer without an invitation to their saved address. Once there's a lead, only the lead invites, and no invitation from the writer or from someone who has been removed lets anyone in. One that a former lead sent before handing over still does.

### For today's queries and mutations
A new one would need claims of its own. "Confirmed" means that the person's page told the server that it had shown this. They may not have read it.
- A sent round has just the list, the number and the fee that the lead confirmed. Everyone is later shown that same list, number and fee with the draft. That list has each instruction once, in order and under its own paragraph, and leaves out only a keep without a comment.
- On a paragraph that's agreed or settled, each saved comment has its words sent, is given to the page as overruled, or is in a list of comments that won't be sent. That list has just the keeps and cuts that agree with the paragraph's instruction but have other words, each with its paragraph and author, whether or not there's a pick. That a mark is only called overruled if it disagrees is only tested. A send or an approval has to confirm that list by its SHA-256 digest. That a changed list has a different digest is only tested.
- A draft is shown with the latest round before it: each old paragraph, its instruction as it was sent, and its answer. An item is outstanding exactly when NOTES.md says so, going by the paragraphs as they were saved. A sent-back draft is shown with the items that the lead chose. Turning the writer's text into those paragraphs, which drops the spaces at the ends of its lines, is only tested, and so is looking up an item's answer, which says whether it was declined.
- A pick is only saved if the lead confirmed every mark on the paragraph, and someone only joins on the terms that they confirmed.
- Everyone on a project can get its overview, and nobody else can. It has the saved terms and the included rounds that are left. The history has every draft, with its round's number and fee.
- Each line in a list of projects matches a start, a post, a step of a review, a round, a send-back or an approval that's saved for that project, with its time and that person's current name. The list has the latest instant first, equal instants by title, and projects with no line last. That a line is the latest, that no line or project is missing, and the local times that the page shows are only tested.
- Saving a mark or a pick makes it the review's last step if it changes something, and not otherwise. For a finish, that's only tested.
- A mark, a pick, a send, a send-back or an approval is accepted whenever it's allowed and the screen is up to date. Marks and picks are saved as typed, apart from spaces at their ends.
- A send-back is only accepted if the lead confirmed how many marks will go unsent.
- A lead who is signed in can always refuse the open request to replace them, which ends it. A disabled lead can't sign in, and the 168 hours run anyway.
- Disabling an account withdraws all of its open invitations, and nobody else's. Enabling it brings none back.

### About secrets
The secrets are the marks, the picks, who has finished, and each review's last step.
- A project's writer, or anyone else who isn't one of its reviewers, gets the same replies and refusals about it whatever its secrets are. That includes their invitations, and the lines and order of their list of projects, even if they review other projects. It covers every query and mutation but those that manage accounts. src/secrecy.stet names each one, so a new one isn't covered until it's added.
- None of those mutations copies a secret to where the writer could see it, apart from a sent round's list. That isn't proved for a reviewer's mark or a lead's pick that changes nothing, which in today's code saves nothing. What was overruled makes no difference to what a send saves, and no mark makes any to what an approval or a send-back saves.
- The secrets make no difference to the mail that those mutations queue: who it's to, what it says, and whether there is any.
- The compiler checks that mail is only sent by way of the mutations listed in src/main.stet. So marking, picking and finishing have none of their own, and nor has a new mutation until it's listed. It also checks that the function which delivers a project's mail can't read the marks.
- The compiler checks that what a mark or a last step says can only be read through one function, which is proved to refuse the writer and strangers. That doesn't stop new code from asking whether a paragraph has marks, whether a review has a last step, or who has finished.

These proofs say nothing of the codes and links that are mailed for accounts, or of how long a reply or a mail takes.

## What's only checked at run time
- That only staff set someone else's name or address, and that nobody's address is edited.
- That the writer isn't listed as a reviewer, and the limits on texts, answers, fees and included rounds, which are all in their types.

## What's only tested
- That everything else that's allowed works. A server that refused to start a project would keep the rules above.
- That a draft with sound answers is accepted, that they're saved as typed, and that a refusal names the item at fault.
- That drafts from before there were answers still open and can be sent back. test/data_before_answers.mjs starts on data that such a release saved.
- That projects from before there were lines of activity show their latest post, round, send-back or approval. test/data_before_activity.mjs starts on data that such a release saved.
- That reviewers are shown the right marks, outcomes and finishes, that each person's line is the latest that they may see, and that the history says what became of each draft. src/model.tests compares generated reviews with a plain model.
- That the page shows people what they confirm, and everything else on the page, including its figures, that a new draft waits to be opened, and that unsaved comments and answers are kept. The writer's forecast of what will be outstanding uses the proved comparison, but what the form gives it is only tested.
- That a change which the page has shown stops the next press, once. src/stopped_presses.tests puts a sign-in, an outage, a restart, another save or a long pause in between.
- That the warning names just the paragraphs with unsaved words, and stays in view on a phone.
- That copy, comments, answers and notes are shown with their spaces and tabs. src/spacing.tests measures them in Chromium.
- That the right people are mailed, including a lead whom the writer asks to replace, and that a disabled account isn't.
- That the routes for accounts don't tell the writer about marks, and that strangers and removed reviewers get nothing else of a project.
- The limits on paragraphs, reviewers and invitations, and that requests and hand-overs count toward the last.
- That someone's saved address is their own, and the rest of accounts and mail.
- Other screens that are out of date, people acting at once, lost replies, crashes, and the largest review and answers that the limits allow.

## Reading the code
Start with src/ballot.stet, which decides what a disagreement is, and share/outstanding.stet, which decides what's outstanding. src/state.stet has the saved data and names its rules, src/rules.stet spells those out, and src/access.stet says who may do what. src/activity.stet finds each person's line for a project. The page is in site/src/, and starts at app.stet.

The page uses Stet's look, dialogs, toasts, tabs, data table and diff view. It leaves out extra/sortable and extra/panes, since a draft is edited as one text and its screens scroll as a page, and the combobox, since suggesting people to invite would show who has an account. It has its own `deciding_on`, in site/src/decisions.stet, since Stet's forgets a change that arrives with a sign-in or another save, or that's ten minutes old. An answer names its paragraph by number, and not from a list, since 200 answers would each list 200 paragraphs.

## Putting it online
Stet's pages are experimental.

For a hosting service, run `stet release --verify --target x86_64-linux-gnu` and then `stet deploy docker`, which adds a Dockerfile and out/backup. Ship everything in out/, and give it these settings. `stet doc DEPLOY BACKUPS` has the rest.
- HOST=0.0.0.0 serves other machines, and PORT is 8080 by default. HOSTS lists the names that people call it by, separated by commas, such as notes.example.com or a router's nas.lan or nas.fritz.box. The server refuses any other, apart from an address or a local name such as localhost.
- STET_BEHIND_PROXY=https says that a proxy in front of it handles TLS. With no proxy, as on a local network, set it to `none`. Passwords and cookies then travel unencrypted.
- DATA is the folder that it saves in, which has to be on a disk that lasts. After the first start, set DATA_THERE=1, so that it won't start empty if that disk is missing. Back it up with `out/backup --from FOLDER --to NEW_FOLDER`, and never with cp.
- ADMIN_EMAIL and ADMIN_PASSWORD add an admin. Use an address that's yours, since its mail can reset the password. If no admin can sign in, a new address adds another. The app works without one. Admins and staff only manage accounts, and see no projects but their own. Any admin can demote or disable another.
- SMTP is the mail relay's HOST:PORT, and SMTP_LOGIN is user:password@HOST if it needs a login. MAIL_FROM is the sender's address, and SITE_URL is where a mail's links lead.
