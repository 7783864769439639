# One Voice Per Round

This is a web app in which a copywriter gets a client's approval. The client has paid for a few rounds of revisions, and the app keeps its reviewers from spending one on comments that contradict each other.

The writer posts a draft as numbered paragraphs. The reviewers mark each one keep, change or cut, where they can see each other's marks and the writer can't. Their lead settles each disagreement by picking one instruction. The lead then either approves the copy as final, or sends the writer one clean list, which uses a round. The next draft has to answer each change and cut. The app points out the items that are still outstanding, and the lead can send the draft back for those at no cost. Everyone sees how many included rounds are left before extra fees begin.

NOTES.md has the rules in full.

## Try it
You need Stet, and Node 22.15 or later. Start the server from this folder:

    stet run

Open http://127.0.0.1:8080. You'll play three people in turn, so press **Sign out** after each step. To create an account, press **Create an account**, enter the address, the name and the password `a-password`, and press **Join**. The server prints its mail in place of sending it, so copy the code from the terminal, and press **Join** again.

1. Create an account for Wren, the writer, at `wren@example.com`. Press **New project**, enter `Home page` for the company `Acme` with a fee of `150`, and press **Start project**. Invite `lee@example.com`. Then press **Draft** and **Write draft 1**, enter this copy, and press **Post draft 1**.

       Anvils that last.

       Since 1949.

2. Create an account for Lee, the lead, at `lee@example.com`. Press **Accept**, and open **Home page**. Beside paragraph 2, press **Change**, enter `It was 1952`, and press **Save my mark**. Then press **Team**, and invite `rae@example.com`.
3. Create an account for Rae, a reviewer, at `rae@example.com`. Press **Accept**, open **Home page**, and press **Cut** beside paragraph 2. The page says "1 disagreement to settle".
4. Sign in as Lee, and open **Home page**. Press **Use this** beside his own mark, which overrules Rae's. Then press **Send round 1** and **Send to Wren**.
5. Sign in as Wren, and open **Home page**. It says "1 of 2 included rounds left", and shows this round, with no sign of Rae's cut:

       ¶ 2  Change
            It was 1952
            Since 1949.
       Keep the other paragraph as written.

## For clients
**The app can't know whose an account is.** It only knows that they can read mail at its address. The writer invites the first lead, so that could be a second account of the writer's, and every reviewer can read every comment. When you become the lead, check the addresses on the team screen. Remove any reviewer, and withdraw any invitation, that you don't know, since a former lead's invitations still work.

**The app only compares text.** It looks for each paragraph's exact words in the new draft, wherever they stand, and can't tell whether a change does what was asked. A change or a cut that's answered done stops being outstanding once one character differs, and a paragraph that was to be kept becomes outstanding for as little. So read the changes yourself. A draft that an earlier release saved can also have no-break or wide spaces at the ends of its lines, and such a paragraph won't match the same words in a later draft.

**Save a comment before you go on.** Sending, approving, sending back and finishing each warn you of words that you've typed on that screen and haven't saved. They may miss words from before a reload, or on another screen.

**The writer can ask for another reviewer to take over from you.** You're mailed, and have 168 hours to refuse.

## Known limits
- If a project's only reviewer is gone or disabled, it's stuck, since the writer can't invite anyone else.
- The page doesn't say that someone is disabled. So a lead can pay for a round to a writer who can't sign in, or hand over for good to a reviewer who can't.
- A draft is only compared with the one just before it. If the writer adds a paragraph and then replaces that draft, nothing points out the addition.
- Pressing Enter in an answer's "Now in paragraph" field posts the draft, if every item is answered.
- On a slow line, a reviewer who corrects a mark at once can be refused, and wrongly told that they changed it on another screen.
- After a reviewer leaves a draft and comes back, their unsaved comment is quoted without its paragraph.
- On a phone, the review bar covers the paragraph that its link to a disagreement goes to.
- Right-to-left copy, such as Arabic or Hebrew, is shown out of order.
- A long name can run out of its card or its dialog, or off a phone's screen.
- Someone who calls the server directly can join under a name with line breaks, and so put lines of their own in the invitations that they send.

## What's proved
This runs the proofs and the tests, and takes about ten minutes:

    stet prove --thorough && stet test --thorough --scripts

These are the main things that are proved of the server. The claims in src/ and share/ state them exactly.

- **A round speaks with one voice.** No round is sent, and no copy approved, while a disagreement is unsettled. A round asks for at least one change or cut, and has only what the reviewers agreed on or the lead picked. A new objection puts a pick out of date.
- **A review is secret from the writer.** Apart from what the lead chooses to send, the marks, the picks and who has finished make no difference to the replies that the writer or a stranger gets, or to any mail about a project.
- **A round is used once, and charged as agreed.** The rounds that are counted are those that were sent. Each is free while an included one remains, and the terms never get worse once the lead has joined. Everyone on a project is given the true count and fees.
- **People get what they confirmed.** A round has the list and the fee that the lead confirmed, and nobody joins on other terms than they confirmed. Each saved comment on a settled paragraph has its words sent, is marked as overruled, or is in a list of left-out comments that the lead confirms.
- **Every change and cut gets one answer,** and an item is outstanding exactly when NOTES.md says so. Sending back is free, and only names outstanding items.
- **People keep to their roles.** Only the writer posts, only the lead picks, sends, sends back and approves, and nobody changes another's mark. Reviewers only join by invitation, and disabling an account withdraws those that it sent. A lead only loses their place by handing over, or by leaving a request open for 168 hours.
- **The record is true, and stays.** Drafts, rounds, send-backs and approvals never change, and a closed draft never reopens. Each line in a list of projects tells of something that happened, and the latest comes first.
- **What's allowed is accepted.** That holds for a mark, a pick, a round, a send-back, an approval and a lead's refusal to be replaced, if the screen is up to date.

### Where the proofs stop
- They don't cover the page. "Confirmed" only means that someone's page told the server that it had shown this, and they may not have read it.
- They assume that Stet's store works as it says, and don't cover a call that panics.
- They're about accounts, and can't tell that two belong to one person. A disabled lead can't sign in to refuse a request, and its 168 hours run anyway.
- The rules in src/state.stet cover any change that's saved, even by code that's added later. In data from an earlier release, only the counts of rounds and who leads are checked, when the server starts.
- What's said above of secrets, of confirming, of what people are given and of what's accepted covers today's calls only. A new call needs its own claims, and a place in src/secrecy.stet.
- The proofs of secrecy leave out the calls and the mail that manage accounts, and how long a reply or a mail takes. They also leave out a mark or a pick that changes nothing, which today saves nothing.
- The compiler checks that only the calls listed in src/main.stet send mail, and that what a mark says is only read through a function that refuses the writer. New code could still ask whether a paragraph has marks, whether a review has had any activity, or who has finished.
- Some rules are only checked as the server runs. Only staff set another's name or address, no address is edited, and the writer isn't a reviewer. The limits on texts, answers, fees and included rounds are checked in the same way.

## What's only tested
What the claims don't cover is only tested, mostly by scenes that run the real page against the real server.

- Scenes check the whole page, including its stopped presses, its warnings of unsaved words, its figures and times, and the writer's forecast of what will be outstanding. src/readme.tests follows the example above.
- Four steps that feed the proved ones are only tested: splitting a draft into paragraphs, looking up an item's answer, deciding that a mark is overruled, and giving a changed list of left-out comments a different SHA-256 digest.
- Only tests show that other allowed calls work, such as starting a project or posting a draft with sound answers. A server that refused those would pass the proofs.
- Tests check that reviewers are shown the right marks and finishes, that the history says what became of each draft, that a finish counts as activity, and that a list misses no project and has each one's latest line. src/model.tests compares generated reviews with a plain model.
- Tests cover accounts, who is mailed, what strangers and removed reviewers are refused, and the limits on paragraphs, reviewers and invitations.
- They also try people acting at once, lost replies and crashes. The scripts in test/ try the largest review and answers, and data that two earlier releases saved.

## Reading the code
The server is in src/, the page is in site/src/, and share/ has what both use. Start with src/ballot.stet, which decides what a disagreement is, and share/outstanding.stet, which decides what's outstanding. src/state.stet has the saved data and names its rules, src/rules.stet spells those out, and src/access.stet says who may do what. The page starts at app.stet. AGENTS.md says what to remember when you change it.

The page uses Stet's look, dialogs, toasts, tabs, data table and diff view. It leaves out extra/sortable and extra/panes, since a draft is edited as one text and its screens scroll as a page. It leaves out the combobox, since suggesting people to invite would show who has an account, and 200 answers would each list 200 paragraphs. It has its own `deciding_on`, in site/src/decisions.stet, since Stet's forgets a change that arrives with a sign-in or another save, or that's ten minutes old.

## Putting it online
Stet's pages are experimental.

For a hosting service, run `stet release --verify --target x86_64-linux-gnu` and then `stet deploy docker`, which adds a Dockerfile and out/backup. Ship everything in out/, and give it these settings. `stet doc DEPLOY BACKUPS` has the rest.
- HOST=0.0.0.0 serves other machines, and PORT is 8080 by default. HOSTS lists the names that people call it by, separated by commas, such as notes.example.com or a router's nas.lan or nas.fritz.box. The server refuses any other, apart from an address or a local name such as localhost.
- STET_BEHIND_PROXY=https says that a proxy in front of it handles TLS. With no proxy, as on a local network, set it to `none`. Passwords and cookies then travel unencrypted.
- DATA is the folder that it saves in, which has to be on a disk that lasts. After the first start, set DATA_THERE=1, so that it won't start empty if that disk is missing. Back it up with `out/backup --from FOLDER --to NEW_FOLDER`, and never with cp.
- ADMIN_EMAIL and ADMIN_PASSWORD add an admin. Use an address that's yours, since its mail can reset the password. If no admin can sign in, a new address adds another. The app works without one. Admins and staff only manage accounts, and see no projects but their own. Any admin can demote or disable another.
- SMTP is the mail relay's HOST:PORT, and SMTP_LOGIN is user:password@HOST if it needs a login. MAIL_FROM is the sender's address, and SITE_URL is where a mail's links lead. A built server starts with no settings, but nobody can join until SMTP is set, if only to `log`.
