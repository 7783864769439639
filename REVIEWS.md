# Reviews

## 2027-01-08, at 46b0285
I found six small bugs, and no way to break the spec's three rules: an unsettled round wasn't sent, the writer wasn't shown an unsent comment, and no round was used twice.

### What I tried
- **The built server:** a stranger's and the writer's calls, 16 sends of one round at once, a kill and restart, addresses that differ in case or aren't ASCII, and a mail relay that refuses or defers some recipients.
- **Chromium:** 12 reviewers' full comments on 200 paragraphs (3 s to open), 200 answers, comparing two unrelated drafts of nearly 100,000 characters (2 s at worst), double clicks, a slow line, a phone's width, and the writer signing in on a reviewer's browser.
- **Scenes:** lost and late calls, one mark edited on two screens, unsaved comments and answers across a reload or a newer round, odd fees and dates, and the gaps below.

### Bugs, worst first
Wren writes, Lee leads, and Rae and Sam review.

1. **An indent of no-break spaces isn't dropped, so the wrong items are outstanding.**
   - Input: draft 1 is `A.`, `B.` and `C.`, and round 1 cuts paragraph 3. Wren answers done, and posts the same three paragraphs, with two U+00A0 before `A.` and before `C.`, as text that's pasted from a word processor may have.
   - Right: only item 3 is outstanding, as it is with an indent of spaces or tabs. NOTES.md says "a line's indent is dropped".
   - Seen: item 3 isn't outstanding, so Lee can't send it back for free. Item 1 is, as "Was to be kept, but is reworded or gone". An indent of U+3000 is saved with its paragraph too.
2. **The lead's own words can overrule a mark that came while they were writing, with no stop.**
   - Input: Rae marks paragraph 1 cut, and Sam marks it keep. Lee presses "Use my own words" there, and types "Make it warmer". Sam changes his mark to keep, "Legal needs these exact words". Eleven minutes later, Lee presses Keep on paragraph 4, and then "Settle on this".
   - Right: that press is stopped. NOTES.md says "If a paragraph's marks change while the lead is writing their own instruction, their first press to save it is stopped". It is stopped if the wait is five seconds.
   - Seen: the first press settles the paragraph on "Make it warmer".
3. **On a phone, the link to a disagreement hides the paragraph that it goes to.**
   - Input: a draft has 30 one-line paragraphs, and Rae and Sam disagree about 10 and 20. In Chromium at 390 by 700, Lee presses "¶ 10" in the review bar.
   - Right: paragraph 10 can be read, since that's what he's about to settle. It can at a width of 1280.
   - Seen: the bar covers its number and all of its text. Its "Use this" buttons show, and the only copy in sight is that of paragraphs 11 to 13.
4. **A reviewer who corrects a mark quickly is refused, for a false reason.**
   - Input: with 600 ms of latency and one tab open, Rae presses Keep on paragraph 2, and then Cut 0.4 s later.
   - Right: her mark ends as cut, or the second press is held off until the first is saved.
   - Seen: it stays keep, and she's told "You've changed this mark on another screen". She has no other screen.
5. **Yesterday is accepted as a due date.**
   - Input: at 9:00 on March 1 in London, Wren posts a draft with feedback due on February 28.
   - Right: it's refused. NOTES.md says "A due date can't be in the past when it's set".
   - Seen: it's posted, and says at once "Feedback was due Feb 28, 2027". A posted draft can't be edited.
6. **When the clocks go back, a list isn't in the order of the times that it shows.**
   - Input: on November 7, 2027, Wren starts "Earlier" at 05:45 UTC and "Later" at 06:10 UTC, and reads her list in New York.
   - Right: the times that are shown run from the latest to the earliest, by rule 19 and the ticket's "must hold".
   - Seen: "Later" is first with "1:10 AM", above "Earlier" with "1:45 AM". Nothing says that those are in different zones.

### For the owner to decide
README.md or NOTES.md allows each of these. I tried them, and each could hurt someone.
- **A pick drops the comments on its own side too.** Rae marks keep, "Legal needs these exact words", Sam marks cut, and Lee picks his own bare keep. Rae's comment isn't sent, isn't labeled "Overruled", and isn't in the send dialog.
- **One character clears an item.** Round 1 cuts "Free delivery.", and draft 2 has "Free delivery". The page says "Nothing is outstanding from round 1" and offers no send-back, so asking again costs a round.
- **"Use this" takes whatever has just arrived.** Rae changes "Warmer" to "Colder" just as Lee presses it, and the pick is "Colder".
- **A former lead's invitation still works.** Lee invites an address and hands over to Sam. That account then joins and reads every comment, and nothing asks Sam. It could be a second account of the writer's.
- **A removed reviewer's unopposed mark stays in the round's list,** unless the lead overrules it.
- **A disabled lead can be replaced without knowing.** The writer's request runs its 168 hours while the lead can neither get its mail nor refuse it.
- **If the only reviewer is gone, the project is stuck.** With the lead disabled, the writer can't invite anyone, and has nobody to request as lead.
- **An unsaved comment stays readable on a shared computer.** After Rae signs out and Wren signs in, the page doesn't show it, but it's in the browser's storage as plain text.

## 2027-01-08, at 7fed37a
A second review of the same code, which looked where the first didn't. I found five more bugs, all on the page, and no way to break the spec's three rules. I didn't try the first review's six again.

### What I tried
- **The built server:** a send, an approval, a send-back, a replacement and a mark all at once (only one went each time); 71 drafts of 200 paragraphs with 35 rounds; saved data that's cut short, overwritten or partly missing (it won't start); staff invitations against existing, pending and higher accounts; and an ADMIN_EMAIL that's already a member's.
- **Chromium, with a screen open:** a session ending, going offline, a restart, a sign-out in another tab, and a reviewer being removed and invited back. The writer's page got no traffic when reviewers marked.
- **Chromium, otherwise:** edited answers meeting a newer round, in 18 ways; Back and Forward between projects; odd draft numbers in the address; 14 comparisons, most differing only in spaces, order or punctuation; fees typed in German and French; a phone on its side; long names; and Hebrew and Arabic copy.

### Bugs, worst first
Wren writes, Lee leads, and Rae and Sam review.

1. **After signing in again, a press isn't stopped by what changed in the meantime.**
   - Input: Rae marks paragraph 1 cut, "Dated", and Lee opens the send dialog. His session ends, as it does if he changes his password on another device. Sam marks paragraph 1 cut, "Legal says this must go". Lee signs in where the page asks him to, finds the dialog still open, and presses "Send to Wren".
   - Right: that press is stopped. NOTES.md says of the dialog's lists, "If either changes while a dialog is open, the next press is stopped". It is stopped if he stays signed in, goes offline or waits out a restart.
   - Seen: the dialog's lists are redrawn, and the first press uses the round, without Sam's comment. "Approve", "Send back to Wren" and "Settle on this" go through in the same way. So does "Accept", on an invitation that went from 3 rounds and $50 to none and $500.
2. **Spaces in a row are shown as one, so people don't see the text that's saved.**
   - Input: draft 1 is `Anvils that last.  Order today.`, with two spaces, and `Free delivery.` Round 1 cuts paragraph 2, and changes paragraph 1 with the comment `Make "last.  Order" read "last. Order"`. Wren answers both done, and draft 2 has the same paragraph 1 and `Free  delivery.`, with two spaces. Lee approves it.
   - Right: the copy and the comment are shown with their spaces, since the app compares exact text, and Lee is approving it as final.
   - Seen: Wren's list says `Make "last. Order" read "last. Order"`. On Lee's sheet, draft 2 reads just as draft 1 did, yet item 2 isn't outstanding. "Copy the text" then gives both double spaces, which the sheet never showed. A tab is shown as a space too.
3. **Right-to-left copy is shown out of order.**
   - Input: Wren posts `قم بزيارة Acme اليوم، واحصل على خصم 20%.` and `משלוח חינם עד הבית!`, and Rae opens the draft.
   - Right: each reads from the right, in the order that it was written, with its closing punctuation at the left.
   - Seen: the Arabic's opening words are at the far left, so its two halves are swapped round "Acme", and "20" and "%" are at opposite ends of the second half. The Hebrew's "!" comes before its first word.
4. **Someone who opened the draft from the history isn't told of a new one.**
   - Input: Rae presses "Draft 1" under "Rounds and fees", while it's in review, and marks paragraph 1 cut. Wren replaces it.
   - Right: Rae is told. NOTES.md says "If a new draft arrives while someone has the last one open, they're told".
   - Seen: the review bar and her marking buttons vanish, and a "Go to the latest draft" button appears in the heading. Nothing says that a draft has been posted, or that this one was replaced, and her cut still shows as "Unopposed".
5. **A long name runs out of its card, or off a phone.**
   - Input: Wren has two projects in review, and the later one is for "Massachusetts Institute of Technology". She reads her list at widths of 1280 and 390.
   - Right: the line on whose turn it is wraps inside its card, as the line of activity does.
   - Seen: at 1280 the next card covers the draft's number, and at 390 the page is 404 wide. With a company of 55 characters on a phone of 360, the list is 537 wide and her draft screen 520. On that phone, the button "Send back to Alexandria Montgomery-Whitfield" is cut off by its dialog's edge.

### For the owner to decide
Neither README.md nor NOTES.md plainly rules these out. I tried them, and each could hurt someone.
- **A round can go while a comment is still being typed.** Lee types a change on paragraph 1, doesn't save it, and sends the round. The dialog doesn't mention it, so asking for it costs another round. Rae can likewise press "I've finished reviewing" with hers unsaved.
- **A fee can be charged for a round to a disabled writer.** Lee accepts $150, and the page says "Wren is writing draft 2". Nothing says that she can't sign in. He can also hand the lead to a disabled reviewer, and can't take it back.
- **An added paragraph can go unremarked.** Draft 2 adds "All sales are final.", and Wren replaces it at once to mend a typo. Draft 3 says "Nothing is outstanding from round 1", and "Changes since draft 2" marks only the typo. No view compares it with the draft that the client reviewed.
- **"The first of those comments" isn't the first that was written.** Rae marks a bare cut, and Sam marks cut, "Legal objects". If Rae then adds "Dull", hers replaces his in the round. His is listed as one that won't be sent.
- **Enter posts a draft.** Pressing it in an answer's "Now in paragraph" field posts the draft at once, if every item is answered, and a posted draft can't be edited.
- **An unsaved comment is quoted without its paragraph.** After Rae leaves a draft and comes back, it's at the top of the page, labeled only "Comment".
- **A name can put its own lines in a mail.** By calling the server directly, anyone can join under a name with line breaks. Their invitations, to any address, then have a paragraph such as "Your account is locked. Sign in at…", from the app's sender.
