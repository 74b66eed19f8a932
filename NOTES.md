# Notes

## Open questions
None.

## Who may see and do what
| Who | May |
|-|-|
| A visitor, or someone who has been disabled | See nothing of the register, and change nothing. Nobody joins without an invitation |
| An assistant | See the whole register. List places, cards and drives, and mark cards and drives moved, lost or found. See the plan, and set or take off the marks that steer it. Note and correct interviews, within rule 17. Record copies, and how they sounded |
| The producer | All of that. Mark a card wiped, remove an interview, write one off or take that back, and correct any title or date. See email addresses, invite people, give roles and disable accounts |

## Rules that must always hold
1. A card is marked wiped only if, at that moment, every interview on it has checked copies on two drives kept in different places.
2. A copy is checked only if someone has listened to it, and the last to listen found it good. A copy on a lost drive doesn't count.
3. Only the producer can mark a card wiped, and a wipe is never undone or rewritten.
4. Nobody makes a card look safe by taking an interview off it. An interview stays on the card that it was noted on, and only the producer can remove one.
5. An interview that's noted after a wipe is never covered by that wipe.
6. When a card is wiped, losing any one drive, or everything in any one place, would still leave a checked copy of each of its interviews.
7. What's shown as safe or at risk follows where the drives are now, even for interviews whose card was wiped long ago.
8. Nobody records an interview, a copy, a check, a move, a loss, a wipe or a write-off in someone else's name.
9. Nothing that the register relies on disappears: not a place where something is kept, a drive that has copies, or a card that an interview in the register was noted on.
10. Every change to the register, and every change of one's own name, is in the history, which says truly who made it and when, and is only ever added to.
11. A lost or empty card is never marked wiped. No copy is recorded on a lost drive, or found good there.
12. No card is left off the list of cards, and no interview that isn't safe is left off the list of those at risk.
13. Nobody is asked to listen to a copy that's faulty, or is on a lost drive.
14. The producer is only told to erase a card if it's safe then, however late the answer to her wipe comes.
15. Nobody joins on an invitation from someone who has been disabled or demoted since sending it, unless that dismissal was before senders were recorded.
16. No card is shown as empty without a warning while an interview from its latest wipe is at risk, and no other card has that warning.
17. Only a producer changes the title or date of an interview that has a copy marked good, even on a lost drive.
18. Following the plan in order never puts a safe interview at risk, or adds to any interview's work, which is the fewest new copies plus listens that would make it safe.
19. Doing all of the plan, with each copy found good, leaves every interview safe, except those that it says it can't fix.
20. The plan never uses anything lost, copies from a wiped card or a faulty copy, or goes against a mark.
21. A mark only steers the plan, and refuses no copy or move. Nothing in the plan counts until it's recorded.
22. The plan never says that it can't fix an interview that copies and listens could make safe with the drives where they are now.
23. Only a producer writes an interview off, and only when it has no copy left at that moment. A write-off removes no record, and changes no other interview's status.
24. An interview is only written off while it has no copy left. A change that gives it a card or a usable copy ends the write-off, and otherwise only a producer can.
25. A window that showed a copy never checks someone else's replacement of it without first saying so.
26. No open screen goes on telling the producer to erase a card once it learns that this isn't safe.
27. A register that an earlier release saved still opens, with nothing changed.

## Other rules
- A card with no interviews noted on it is shown as empty.
- The app doesn't ask whether a wiped card has been erased. An empty card's warning, on the first screen and on its own, links to each interview of its latest wipe that's at risk, and says not to erase it or record on it if it hasn't been erased yet. Such cards come first among the empty ones. The wipe stands.
- "You can erase it now" shows for 15 seconds. If the card fails the same test meanwhile, "Don't erase" and the reason take its place. That's when an interview of that wipe is at risk or removed, another is noted on the card, or the card is relabeled. The warning stays on any screen until it's dismissed or the window is reloaded, even if the danger passes. A window that was hidden or offline is warned as soon as it can ask. The wipe stands.
- An interview is at risk until it passes the same test as a wipe, even while its card still holds it. The card never counts as a copy. Those whose card is wiped or lost are shown as more urgent.
- An interview that's noted after its card's last wipe is shown as still on the card, even if it's dated before that wipe. Whoever notes it isn't warned of the wipe.
- An interview whose card is wiped or lost is shown as "No copy left" if every copy is faulty or on a lost drive. An unheard copy is enough to prevent that.
- A wipe is refused if the card's label, its interviews or their titles aren't the ones that the producer was shown, even if they're all safe.
- An interview can be noted on a lost card, to record what went missing. It can't be dated before 1900, or on a day that hasn't begun anywhere on Earth. A saved date is only judged if it's changed.
- An interview that was noted on the wrong card is noted again on the right one, and the producer removes the first. Removing an interview removes the record of its copies.
- Whether a title or a date may change is judged on saving. An assistant who is refused has nothing of that edit saved, and is told to note a new interview or to ask the producer. She may always change the program and the note. A correction keeps the checks, and a new title doesn't stop a check or a copy from being recorded. The history's entry for a new title doesn't mention a date that changed with it. Once every check is taken back, an assistant may change the title and the date again.
- A drive has at most one copy of an interview. A faulty one can be made again, from a screen that has shown it as faulty, and then has to be heard again. Record copying says which faulty copies it would replace.
- An unheard copy offers two buttons, "Sounds good" and "Sounds faulty". Its "…" menu stays beside them on a phone. The bare word "Faulty" is only ever a status.
- Once a window has shown a copy, its first good check of a replacement is refused, on any screen, with who made it again. The next press is accepted. Advice to listen to a copy counts as showing it. Only a replacement that was recorded in that same window is checked at once, so one's own from another window is refused once too.
- After "Sounds good", a message names the interview and the drive, and stays on any screen until it's dismissed or there's another. Its "Take it back" undoes that check, even if the drive has moved since. If the copy has been heard again, replaced or removed, it says so and changes nothing. "I listened again, and it's good" has no such message, since the verdict before it can't be put back.
- Several interviews can be recorded as copied at once. Among several, those that are "No copy left" or "Written off" when the dialog opens start unticked, with that status beside them, and can still be ticked. Each copy is checked by itself. Anyone can take a check back, or remove a copy.
- A drive that's broken, stolen or retired is marked lost too. When a lost drive is found, its copies count again at once, with the checks that they had.
- A card's or drive's heading says "placed by" of whoever last listed, moved or found it, or "marked by" of whoever marked it lost.
- The person who made a copy may be the one who listens to it. Both names are shown.
- Two places are different when they're two entries in the list of places, so the app asks for one place for each building. It doesn't merge two places that are already listed.
- A loss or a fault is always accepted. A move, a good check or a removal is refused if someone else has changed the thing meanwhile.
- A place, card or drive can't be given the name of another of its kind, whatever the capitals, spaces and invisible characters. The braille blank, U+2800, counts as a space. A new name, a person's too, has to have something visible in it, and no control character, line break (U+2028 and U+2029 included), or any of U+202A to U+202E and U+2066 to U+2069. A saved name that would now be refused stays usable, and is only judged if it's changed. Nobody can be invited under a colleague's name, or rename themselves to it, even if that colleague has been disabled. If "Producer" is taken, a new ADMIN_EMAIL adds "Producer 2".
- A producer can give someone else that role. Producers can demote or disable each other. A promotion outlasts the dismissal of whoever made it, even for someone who hasn't joined.
- When a producer is disabled or made an assistant, every unaccepted invitation that she sent, or sent again, is deleted, whatever its role. Restoring her doesn't revive it. Someone who has only been invited as a producer doesn't count as one for this, since she can't have sent any.
- An invitation that one producer sent and another sent again ends if either is disabled or demoted. An older one whose sender isn't known stays so when it's sent again.
- People may rename themselves to any name that nobody has now, even one that was given up. The history then gives the old name and the new, and saving the same name adds nothing. Every entry shows its maker's present name.
- Edit and Record copying stay open on a card's screen if the card is wiped meanwhile, and save as they would from the interview's own screen. If the interview has been removed, saving says so.

## Write-offs
- A producer writes off an interview that's "No copy left" from its menu, and confirms. If it has a copy or its card by then, she's refused and told which. "Take back the write-off" asks for no confirmation.
- A written-off interview has the status "Written off", which isn't red, in the catalog's filter and download too. In place of its advice it says who wrote it off, and when.
- The red banner, the number beside At risk and its card's "At risk: 1 of 2" don't count it as at risk. The banner and the number go when they have nothing to count. It comes last on the At risk screen, under "Written off", oldest recording first. An empty card's warning still names it, and no drive lists it as "Worth copying here".
- An assistant's change ends a write-off too, and one that has ended doesn't come back by itself. If the interview is lost again, the banner counts it until a producer writes it off afresh. Neither writing off nor marking something found gives any further warning.
- Writing off, taking back and the end of a write-off under rule 24 each go in the interview's history, under whoever made the change. Writing off or taking back a second time is accepted and adds nothing, so the first name and date stay.

## The plan
- A drive can be marked *full* or *staying put*, and a place *temporary*. Marks start off, go in the history, and stay through a move, a loss or a new name. Setting one that's already set adds nothing to the history.
- A carry takes a drive that's neither lost nor staying put to another place that isn't temporary. It must save some work, add to no interview's work, and leave no interview newly all in one place, as the fire warning judges that. Nor may it take away room that an interview needs: if copies and listens alone could make one safe before that carry, they still can after it. The plan takes the carry that saves most, supposes it done, and repeats, carrying no drive twice. Among carries that save the same, a full drive's comes first. The rest of the plan supposes them all done.
- Work is counted as if there were always room, so the plan never carries a drive just to make room.
- A new copy's source is the card, unless that's wiped or lost, or else a checked copy, or else the unheard one that's to be listened to. Its drive is neither lost nor full, and is in a place with no checked, unheard or planned copy of that interview. That place may be temporary. While the card is the source, a drive kept with it is preferred. A faulty copy on the chosen drive is made again. Copies with the same source and drive are one job.
- The listens are those that each interview's advice would name after the carries, and one for each planned copy. Where either of two unheard copies would do, that's the one on the drive that was listed first. Each drive's listens are one job.
- Among copies, and among listens, jobs with an interview whose card is wiped or lost come first. Every other tie goes by name, with 2 before 10: the card or drive, then the place or source. Within a job, and in what the plan can't fix, interviews whose card is wiped or lost come first, and then they go by title.
- Cards that are "Don't wipe yet" show the plan's copies and listens for what's on them now, fewest in all first. Those that it can't free come last.
- An interview that it can't fix has no copy left, or no drive with room in a second place. It still gets any copy or listen that's possible. Those that are written off get no jobs, and come after the rest, by title, with the reason "Written off" and no red "Card gone".
- Only the first carry has a button, which opens Move, filled in. A copying job opens Record copying, filled in. Both stay open if the plan changes. A copy has its listening buttons once it's recorded.
- Where the carries save an interview work, its advice says so and links to the plan, as does its row under a drive's "Worth copying here".
- With 2,000 interviews at risk, 20 drives and 5 places, the plan comes within a second.
