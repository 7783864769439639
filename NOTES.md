# Notes

## Open questions about the spec
None.

## Rules that must always hold
A role belongs to one project, so someone can write for one and review another. Nobody sees or does more than this table gives them.

| Who | Sees | Does |
|-|-|-|
| The writer | The terms, the team and its invitees with their addresses, every draft with its answers, every sent round and every send-back | Starts the project, sets its terms, invites the first lead, asks for a new one, and posts drafts with their answers |
| A reviewer | All that, and the client's marks and the lead's picks | Makes, changes and removes their own marks, and says when they've finished |
| The lead reviewer | The same as a reviewer | The same, and also invites and removes reviewers, hands over the lead, settles disagreements, sends rounds, sends drafts back and approves the copy |
| Anyone else, even an admin | Nothing of the project, but for an invitation to their own address | Accepts or declines that invitation |

1. A round is never sent, or the copy approved, while a paragraph has an unsettled disagreement. A round has one instruction for each paragraph: the one that the reviewers agreed on, or that the lead picked.
2. A pick never settles an objection that was made after it.
3. The writer never sees an unsent or overruled comment, and can't tell whether there are any, on screen or by mail.
4. Every saved comment that a round doesn't send was labeled "Overruled", or was in the list of left-out comments that the lead confirmed.
5. The rounds that are counted as used are exactly those that were sent. Sending the same round twice, or from two screens, uses up only one.
6. Nobody is charged while an included round remains, or charged a fee that the lead wasn't shown. Once the lead has joined, the terms can only get better for the client.
7. Only the first of a round, a send-back, an approval or a replacement closes a draft. It never reopens, and its marks, its round, its send-back and its approval never change. A draft's text and answers never change once it's posted.
8. No draft after a round is posted without an answer to each of the latest round's changes and cuts.
9. Sending back never costs a round or a fee, and only repeats outstanding items of the round already sent.
10. Spaces at the ends of a new draft's lines never change what's outstanding.
11. The writer is never one of the reviewers, and can't add any once the lead has joined. The lead always is one.
12. A lead only loses their place by handing over, or by leaving the writer's request unanswered for 168 hours.
13. A project's line of activity tells of something that really happened on it, with the right person and time.
14. A list of projects is always in the order of its lines' true instants, with the latest first. So its times can look out of order when the clocks go back.
15. A change to what someone is deciding on stops their next press, once, and they're told why, whatever else happened in between. That holds even if the change was undone, unless the page never showed it. A change that they asked for on the same screen stops nothing, and opening a screen, a dialog or the lead's form again starts afresh.

    | This press | Is stopped by a change to |
    |-|-|
    | Sending a round, or approving | The round's list or fee, or the left-out comments |
    | Sending back | How many marks will go unsent |
    | Saving the lead's own words | That paragraph's marks or pick. "Use this" isn't stopped once the change is on their screen, however briefly |
    | Saving or removing a mark | That reviewer's own mark |
    | Posting a draft | The project's stage, or its latest draft |
    | Refusing, withdrawing or completing a request for a new lead | The request |
    | Accepting an invitation | The invitation. A tab remembers its terms, even through a reload or its being withdrawn and sent again |

## Other rules that a user would notice

### Drafts
- Blank lines separate paragraphs, and every kind of space is dropped from both ends of each line, even one that has no width.
- Wherever copy, a comment, an answer or a note is shown, its spaces and tabs are as saved, and long lines wrap. The writer's form quotes only as much of a paragraph as fits on one line in its forecast, and under "Now in paragraph".
- A due date is only refused once that day is over everywhere. It's only a reminder, and nothing closes when it passes.
- The writer can replace a draft that's in review, which uses no round. The new one starts unmarked, and the client's side can still read the old one's marks.
- If a new draft arrives while someone has the latest one open, they're told, and have to press to read it. Someone who opened a draft by its number, as from "Rounds and fees", isn't told.

### Marks and picks
- A change needs a comment, and a keep or a cut doesn't. A comment that's only spaces counts as none.
- Two "change" marks disagree unless their comments are the same. Two "keep" marks agree whatever their comments say, and so do two "cut" marks. Only the first of those comments is sent, unless the lead picks another. That goes by who marked the paragraph first, and not by who commented first. Someone who removes their mark and marks again goes last.
- Silence doesn't disagree. A paragraph that nobody has marked is kept, and the lead may send before everyone has finished. They're told who hasn't, and who has yet to answer an invitation.
- The lead's mark has no special weight. To settle a paragraph, they pick a mark or write their own instruction, and may do that even where nobody disagrees. A pick only overrules the marks that disagree with it.
- If a settled paragraph's marks change, the lead has to settle it again, unless the new mark is the same as the pick, or the marks now agree, and would send just that instruction by themselves.

### Rounds, send-backs and approvals
- The writer's list doesn't say whose words they were, and leaves out paragraphs that are kept without comment.
- When the included rounds run out, the lead can still send one, after accepting its fee. The app records fees, and takes no payments. A round keeps the fee that it was sent at, and if the writer adds an included round later, the next one is free.
- Approving is free and final, and sends no comments.
- The lead may send an open draft back for one or more of its outstanding items, however many rounds are left, and whatever is unsettled. The writer gets the old text and the instruction as first sent, and sees them while writing. The history and the draft show the send-back, with who sent it and when.
- The send, approve and send-back dialogs each say what going on would lose, and block nothing because of it. They keep their warning, their cost and their buttons in view, however long their lists are.
    - All three name each paragraph where the lead has typed a comment or their own words, and neither saved nor canceled them. A reviewer is warned likewise before they finish. A form that's only been opened, switched between keep, change and cut, or given spaces at its ends has no unsaved words.
    - The send and approve dialogs show the round's list, and apart from it each left-out comment, with its paragraph and author. A comment isn't left out if its paragraph is unsettled, if it's overruled, or if its words are being sent for that paragraph. They also list the outstanding items, and say that going on drops any that aren't asked for afresh.
    - The send-back dialog says how many marks will go unsent, counting every reviewer's keeps, changes and cuts but not picks.

### Answers and outstanding items
- Every draft after a round answers the latest round, even if it replaces another or follows a send-back. Items go by their numbers in the draft that the round was sent on.
- An answer is done or declined, and a keep takes none. Declining needs a reason, and done may have a note, and both follow the rules for comments. Only a done change may name the new paragraph that carries it. A refusal names the first item at fault.
- One press marks every unanswered item done. A further draft on the same round starts from the last one's answers. If a newer round arrives first, the writer's unposted copy stays and its answers start afresh.
- A paragraph of the round's draft is outstanding if it was declined, if it was to be changed or cut and the new draft has its text more times than the round kept that text, or if it was kept and the new draft has its text fewer times than that. It's listed once, as declined if it was. Paragraphs with the same text can't be told apart, so each one that fits is listed.
- A draft that was posted before there were answers shows "not answered", and its outstanding items go by its text alone.
- The writer sees what will be outstanding, and may still post. Everyone sees a draft's outstanding items and why, and then its other answers. The marking screen counts them, and shows an item beside the paragraph that its answer names and, if it's outstanding, beside each that still has its text. Beyond five for one paragraph, the rest take a press.

### The team
- An invitation is to an email address, and lasts until it's answered or withdrawn, or its sender is removed or disabled. Enabling them doesn't bring it back. The writer's invitation to a lead replaces their last.
- A lead hands over at once. The writer can only ask for a named reviewer to take over, and then has to complete that request, since nothing happens by itself. Its button is disabled during the wait, by the device's clock.
- The lead sees a request on every screen of the project, and everyone sees it on the team screen, with when its wait ends. Until it's completed, the lead may refuse it and the writer may withdraw it. It also ends if the lead changes or that reviewer is removed. A new one replaces it, and restarts the wait.
- A removed reviewer's marks stay, and still count toward the round. The lead can't be removed until someone else is the lead. Nobody can leave a project by themselves.
- A disabled account keeps its places and its marks.

### The list of projects
- Each project has a line on the latest activity that its reader may see: who did what, to which draft or round, and when. It uses that person's current name, even if they've been removed, and quotes no words. Of two things at one instant, it shows the second.
- Everyone on a project sees its start, a post, a round, a send-back and an approval as activity. Only its reviewers also see a mark being added, changed or removed, a pick being made, renewed when out of date or taken back, and a finish or its being taken back. Nothing else is activity, and nor is a save that changes nothing.
- Invitations come above the projects. Projects with equal instants go by title, whatever its case.
- A project from before there were lines shows its latest post, round, send-back or approval until something new happens. With none of those, it has no line, and comes last.

### Mail
- Mail goes to an invitee, to the reviewers when a draft is posted, and to the writer when a round is sent, a draft is sent back or the copy is approved. It never quotes a comment.
- The lead is mailed about each request to replace them, but nobody is when one is refused or withdrawn. When the lead is replaced, mail goes to the old lead, the new lead and the writer, except whoever did it. The new lead's lists the reviewers' addresses, and says that they can all read every comment.
- Addresses are compared without their case, and mail about a project goes to the lower-case form.
- A disabled account gets no mail about projects, not even an invitation or one that was still queued, and what it missed isn't sent later.

### Limits, and what's kept
- A draft has up to 200 paragraphs and 100,000 characters, and a comment has up to 1,000. A project has up to 12 reviewers, counting open invitations, and up to 20 included rounds.
- In a day, by UTC, one account can send 50 invitations, and add 100 projects and drafts in all. Each request for a new lead, and each hand-over, counts as an invitation. Anyone may join and nothing is ever deleted, so someone with many accounts can still fill the server.
- A comment, a draft or an answer that's typed and not saved stays on that device for its author, even after they sign out. The page shows it to nobody else, but it's in the browser's storage as plain text.
