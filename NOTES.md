# Notes

## Open questions about the spec
None.

## Rules that must always hold
A role belongs to one project, so someone can write for one and review another.

| Who | Sees | Does |
|-|-|-|
| The writer | The terms, the team, every draft with its answers, every sent round and every send-back | Starts the project, sets its terms, invites the first lead, asks for a new one, and posts drafts with their answers |
| A reviewer | All that, and the client's marks and the lead's picks | Marks paragraphs, and says when they've finished |
| The lead reviewer | The same as a reviewer | The same, and also invites and removes reviewers, hands over the lead, settles disagreements, sends rounds, sends drafts back and approves the copy |
| Anyone else, even an admin | Nothing of the project, but for an invitation to their own address | Accepts or declines that invitation |

1. A round is never sent while a paragraph has an unsettled disagreement.
2. A sent round has one instruction for each paragraph: the one that the reviewers agreed on, or that the lead picked.
3. The writer never sees an unsent or overruled comment, and can't tell whether there are any, on screen or by mail.
4. Sending the same round twice, or from two screens, uses up only one round.
5. The rounds that are counted as used are exactly those that were sent.
6. Nobody is charged while an included round remains, or charged a fee that the lead wasn't shown.
7. Only the lead settles a paragraph, sends a round, sends a draft back or approves the copy.
8. Nobody makes, changes or removes someone else's mark.
9. A posted draft and its answers, a sent round, a send-back and an approval never change. A draft that's closed never reopens, and its marks never change.
10. Once the lead has joined, the terms can only get better for the client.
11. The writer is never one of the reviewers, and can't add any once the lead has joined. The lead always is one.
12. A pick never settles an objection that was made after it.
13. Every saved comment that a round leaves out was labeled "Overruled", or was in the list that the lead confirmed.
14. A lead only loses their place by handing over, or by leaving the writer's request unanswered for 168 hours.
15. No draft after a round is posted without an answer to each of the latest round's changes and cuts.
16. Sending back never costs a round or a fee, and only repeats outstanding items of the round already sent.
17. Only the first of a send-back, a round, an approval or a replacement closes a draft.
18. A project's line of activity tells of something that really happened on it, with the right person and time.
19. A list of projects is always in the order of the times that it shows.
20. Where a change is meant to stop someone's next press, it does, whatever else happened in between.
21. Spaces at the ends of a new draft's lines never change what's outstanding.

## Other rules that a user would notice
- Anyone may join, and nothing is ever deleted. The daily limits below are for each account, so someone with many accounts can still fill the server.
- Each project in someone's list has a line on the latest activity that they may see: who did what, to which draft or round, and when. It uses that person's current name, even if they've been removed, and quotes no words. Of two things at one instant, it shows the second.
- Everyone on a project sees its start, a post, a round, a send-back and an approval as activity. Only its reviewers also see a mark being added, changed or removed, a pick being made or taken back, and a finish or its being taken back.
- Nothing else is activity, and nor is a save that changes nothing, such as the same mark or a second finish. Renewing a pick that's out of date is a change.
- The most recently active project comes first, below any invitations. That goes by the instant, and not by the minute that's shown. Equal times go by title, whatever its case.
- A project from before there were lines shows its latest post, round, send-back or approval until something new happens. With none of those, it has no line, and comes last.
- Blank lines separate paragraphs, and every kind of space is dropped from both ends of each line, even one that has no width. Those inside a line stay. A draft has up to 200 paragraphs, and 100,000 characters. A comment has up to 1,000.
- Wherever copy, a comment, an answer or a note is shown, its spaces and tabs are as saved, and long lines wrap. The writer's form quotes only as much of a paragraph as fits on one line in its forecast, and under "Now in paragraph".
- A change needs a comment, and a keep or a cut doesn't. A comment that's only spaces counts as none.
- A comment, a draft or an answer that's typed and not saved stays on that device for its author, even after they sign out.
- Reviewers see each other's marks, so that they can come to agree before the lead has to choose.
- Two "change" marks disagree unless their comments are the same. Two "keep" marks agree whatever their comments say, and so do two "cut" marks. Only the first of those comments is sent, unless the lead picks another.
- Silence doesn't disagree. A paragraph that nobody has marked is kept, and the lead may send before everyone has finished. They're told who hasn't, and who has yet to answer an invitation.
- The lead marks paragraphs like any reviewer, and their mark has no special weight. To settle one, they pick a mark or write their own instruction, and may do that even where nobody disagrees. A pick only overrules the marks that disagree with it.
- If a paragraph's marks change while the lead is writing their own instruction, their first press to save it is stopped. "Use this" isn't stopped once the change is on their screen, however briefly.
- A press is also stopped by a change to the invitation or the request for a new lead that's shown, to the reviewer's own mark on another screen, or to the project's stage while the writer is writing.
- A stop comes once, and says why. It comes even if the change was undone, unless the page never showed it. Opening a screen, a dialog or the lead's form again starts afresh. But a tab remembers an invitation's terms, even through a reload or its being withdrawn and sent again.
- If a settled paragraph's marks change, the lead has to settle it again, unless the new mark is the same as the pick, or the marks now agree, and would send just that instruction by themselves.
- The writer's list doesn't say whose words they were, and leaves out paragraphs that are kept without comment.
- The send dialog lists, apart from the round, each comment that won't be sent, with its paragraph and author. It skips a paragraph that's still unsettled, a mark that's overruled, and a comment whose words are being sent for that paragraph. The approve dialog shows both lists. If either changes while a dialog is open, the next press is stopped.
- A round has to ask for at least one change or cut.
- Approving also needs every disagreement settled. It's free and final, and sends no comments.
- The writer can replace a draft that's in review, which uses no round. The new one starts unmarked, and the client's side can still read the old one's marks.
- Every draft after a round answers the latest round, even if it replaces another or follows a send-back. Items go by their numbers in the draft that the round was sent on.
- Each change and cut, and nothing else, gets one answer: done or declined. Declining needs a reason, and done may have a note, and both follow the rules for comments. Only a done change may name the new paragraph that carries it. A refusal names the first item at fault.
- One press marks every unanswered item done. A further draft on the same round starts from the last one's answers. If a newer round arrives first, the writer's unposted copy stays and its answers start afresh.
- A draft that was posted before there were answers shows "not answered", and its outstanding items go by its text alone.
- A paragraph of the round's draft is outstanding if it was declined, if it was to be changed or cut and the new draft has its text more times than the round kept that text, or if it was kept and the new draft has its text fewer times than that. It's listed once, as declined if it was. Paragraphs with the same text can't be told apart, so each one that fits is listed.
- The writer sees what will be outstanding, and may still post. Everyone sees a draft's outstanding items and why, and then its other answers. The marking screen counts them, and shows an item beside the paragraph that its answer names and, if it's outstanding, beside each that still has its text. Beyond five for one paragraph, the rest take a press.
- The send and approve dialogs list the outstanding items, and say that going on drops any that aren't asked for afresh. They block neither.
- The lead may send an open draft back with one or more of its outstanding items, however many rounds are left and whatever is unsettled. The writer gets the old text and the instruction as first sent, with no new words, and sees them while writing. The history and the draft show it, with who sent it back and when.
- The send-back dialog says how many marks will go unsent, counting every reviewer's keeps, changes and cuts but not picks. If that number changes while it's open, the next press is stopped.
- The send, approve and send-back dialogs name each paragraph where the lead has typed a comment or their own words, and neither saved nor canceled them, and say that those won't be sent. A reviewer is asked likewise before they finish. Either may go on, or go back to their words. A form that's only been opened, switched between keep, change and cut, or given spaces at its ends has no unsaved words.
- Those three dialogs keep that warning, their cost and their buttons in view, however long their lists are.
- If a new draft arrives while someone has the last one open, they're told, and have to press to read it.
- A due date can't be in the past when it's set. It's only a reminder, and nothing closes when it passes.
- When the included rounds run out, the lead can still send one, after accepting its fee. The app records fees, and takes no payments.
- A round keeps the fee that it was sent at. If the writer adds an included round later, the next one is free.
- The writer invites the first lead, and nobody vouches for that account.
- A lead hands over at once. The writer can only ask for a named reviewer to take over, and complete that request once it has been open for 168 hours. Until then its button is disabled, by the device's clock. Nothing happens by itself.
- The lead sees a request on every screen of the project, and everyone sees it on the team screen, with when its wait ends. Until it's completed, the lead may refuse it and the writer may withdraw it, and neither sends mail. It also ends if the lead changes or that reviewer is removed. A new one replaces it, and restarts the wait.
- An invitation is to an email address, and lasts until it's answered or withdrawn, or its sender is removed or disabled. Enabling them doesn't bring it back. The writer's invitation to a lead replaces their last.
- Addresses are compared without their case, and mail about a project goes to the lower-case form.
- A project has up to 12 reviewers, counting open invitations, and up to 20 included rounds. In a day, by UTC, one person can send 50 invitations, and add 100 projects and drafts in all. Each request for a new lead, and each hand-over, counts as an invitation.
- Everyone on a project sees its members' and invitees' addresses.
- A removed reviewer's marks stay. The lead can't be removed until someone else is the lead. Nobody can leave a project by themselves.
- Mail goes to an invitee, to the reviewers when a draft is posted, and to the writer when a round is sent, a draft is sent back or the copy is approved. It never quotes a comment.
- The lead is mailed about each request to replace them. When the lead is replaced, mail goes to the old lead, the new lead and the writer, except whoever did it. The new lead's lists the reviewers' addresses, and says that they can all read every comment.
- A disabled account keeps its places and its marks. It gets no mail about projects, not even an invitation or one that was still queued, and what it missed isn't sent later. A request's wait runs even while the lead is disabled.
