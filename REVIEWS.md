# Reviews

## 2027-01-08, at 46b0285
I found six small bugs, and no way to break the spec's three rules: an unsettled round wasn't sent, the writer wasn't shown an unsent comment, and no round was used twice.

### What I tried
- **The built server:** a stranger's and the writer's calls, 16 sends of one round at once, a kill and restart, addresses that differ in case or aren't ASCII, and a mail relay that refuses or defers some recipients.
- **Chromium:** 12 reviewers' full comments on 200 paragraphs (3 s to open), 200 answers, comparing two unrelated drafts of nearly 100,000 characters (2 s at worst), double clicks, a slow line, a phone's width, and the writer signing in on a reviewer's browser.
- **Scenes:** lost and late calls, one mark edited on two screens, unsaved comments and answers across a reload or a newer round, odd fees and dates, and the gaps below.

### Bugs, worst first
Wren writes, Lee leads, and Rae and Sam review.

1. **An indent of no-break spaces isn't dropped, so the wrong items are outstanding.**
   - Input: draft 1 is `A.`, `B.` and `C.`, and round 1 cuts paragraph 3. Wren answers done, and posts the same three paragraphs, with two U+00A0 before `A.` and before `C.`, as text that's pasted from a word processor may have.
   - Right: only item 3 is outstanding, as it is with an indent of spaces or tabs. NOTES.md says "a line's indent is dropped".
   - Seen: item 3 isn't outstanding, so Lee can't send it back for free. Item 1 is, as "Was to be kept, but is reworded or gone". An indent of U+3000 is saved with its paragraph too.
2. **The lead's own words can overrule a mark that came while they were writing, with no stop.**
   - Input: Rae marks paragraph 1 cut, and Sam marks it keep. Lee presses "Use my own words" there, and types "Make it warmer". Sam changes his mark to keep, "Legal needs these exact words". Eleven minutes later, Lee presses Keep on paragraph 4, and then "Settle on this".
   - Right: that press is stopped. NOTES.md says "If a paragraph's marks change while the lead is writing their own instruction, their first press to save it is stopped". It is stopped if the wait is five seconds.
   - Seen: the first press settles the paragraph on "Make it warmer".
3. **On a phone, the link to a disagreement hides the paragraph that it goes to.**
   - Input: a draft has 30 one-line paragraphs, and Rae and Sam disagree about 10 and 20. In Chromium at 390 by 700, Lee presses "¶ 10" in the review bar.
   - Right: paragraph 10 can be read, since that's what he's about to settle. It can at a width of 1280.
   - Seen: the bar covers its number and all of its text. Its "Use this" buttons show, and the only copy in sight is that of paragraphs 11 to 13.
4. **A reviewer who corrects a mark quickly is refused, for a false reason.**
   - Input: with 600 ms of latency and one tab open, Rae presses Keep on paragraph 2, and then Cut 0.4 s later.
   - Right: her mark ends as cut, or the second press is held off until the first is saved.
   - Seen: it stays keep, and she's told "You've changed this mark on another screen". She has no other screen.
5. **Yesterday is accepted as a due date.**
   - Input: at 9:00 on March 1 in London, Wren posts a draft with feedback due on February 28.
   - Right: it's refused. NOTES.md says "A due date can't be in the past when it's set".
   - Seen: it's posted, and says at once "Feedback was due Feb 28, 2027". A posted draft can't be edited.
6. **When the clocks go back, a list isn't in the order of the times that it shows.**
   - Input: on November 7, 2027, Wren starts "Earlier" at 05:45 UTC and "Later" at 06:10 UTC, and reads her list in New York.
   - Right: the times that are shown run from the latest to the earliest, by rule 19 and the ticket's "must hold".
   - Seen: "Later" is first with "1:10 AM", above "Earlier" with "1:45 AM". Nothing says that those are in different zones.

### For the owner to decide
README.md or NOTES.md allows each of these. I tried them, and each could hurt someone.
- **A pick drops the comments on its own side too.** Rae marks keep, "Legal needs these exact words", Sam marks cut, and Lee picks his own bare keep. Rae's comment isn't sent, isn't labeled "Overruled", and isn't in the send dialog.
- **One character clears an item.** Round 1 cuts "Free delivery.", and draft 2 has "Free delivery". The page says "Nothing is outstanding from round 1" and offers no send-back, so asking again costs a round.
- **"Use this" takes whatever has just arrived.** Rae changes "Warmer" to "Colder" just as Lee presses it, and the pick is "Colder".
- **A former lead's invitation still works.** Lee invites an address and hands over to Sam. That account then joins and reads every comment, and nothing asks Sam. It could be a second account of the writer's.
- **A removed reviewer's unopposed mark stays in the round's list,** unless the lead overrules it.
- **A disabled lead can be replaced without knowing.** The writer's request runs its 168 hours while the lead can neither get its mail nor refuse it.
- **If the only reviewer is gone, the project is stuck.** With the lead disabled, the writer can't invite anyone, and has nobody to request as lead.
- **An unsaved comment stays readable on a shared computer.** After Rae signs out and Wren signs in, the page doesn't show it, but it's in the browser's storage as plain text.
