# Notes

## Rules that must always hold
src/rules.stet has the same headings, and says what keeps each of these.

### Wipes
1. A card is marked wiped only if, at that moment, every interview on it has checked copies on two drives kept in different places. Losing any one drive, or everything in any one place, would then still leave a checked copy of each.
2. Only a producer marks a card wiped, and never one that's lost or empty. A wipe is never undone or rewritten.

### Interviews
3. An interview stays on the card that it was noted on, and only a producer can remove one, so nobody makes a card look safe by taking one off. An interview that's noted after a wipe is never covered by that wipe.
4. Only a producer changes the title or date of an interview that has a copy marked good, even on a lost drive.

### Copies
5. A copy is checked only if someone has listened to it, and the last to listen found it good. A copy on a lost drive doesn't count, and none is recorded or found good there.

### Write-offs
6. Only a producer writes an interview off, and it's only written off while it has no copy left. A change that gives it a card or a usable copy ends the write-off, and otherwise only a producer can. A write-off removes no record, and changes no other interview's status.

### Who did what
7. Nobody records an interview, a copy, a check, a move, a loss, a wipe or a write-off in someone else's name.
8. Every change to the register, and every change of one's own name, is in the history, which says truly who made it and when, and is only ever added to.

### The team
9. A visitor, or someone who has been disabled, sees nothing of the register and changes nothing. An assistant sees all of it, and may make any change to it that these rules don't keep for a producer. Only a producer sees email addresses, invites people, gives roles and disables accounts.
10. Nobody joins without an invitation, or on one from someone who has been disabled or demoted since sending it, unless that dismissal was before senders were recorded.

### Saved rows
11. Nothing that the register relies on disappears: not a place where something is kept, a drive that has copies, or a card that an interview in the register was noted on.
12. A register that an earlier release saved still opens, with nothing changed.

### What the screens say
13. What's shown as safe or at risk follows where the drives are now, even for interviews whose card was wiped long ago.
14. No card is left off the list of cards, and no interview that isn't safe is left off the list of those at risk.
15. No card is shown as empty without a warning while an interview from its latest wipe is at risk, and no other card has that warning.
16. The producer is only told to erase a card if it's safe then, however late the answer to her wipe comes, and no open screen goes on telling her once it learns that it isn't.
17. Nobody is asked to listen to a copy that's faulty, or is on a lost drive.
18. A window that showed a copy never checks someone else's replacement of it without first saying so.

### What the plan asks for
19. Following the plan in order never puts a safe interview at risk, or adds to any interview's work, which is the fewest new copies plus listens that would make it safe.
20. Doing all of the plan, with each copy found good, leaves every interview safe, except those that it says it can't fix. It never says that of one that copies and listens could make safe with the drives where they are now.
21. The plan never uses anything lost, copies from a wiped card or a faulty copy, or goes against a mark. A mark only steers the plan, and refuses no copy or move. Nothing in the plan counts until it's recorded.

## Other rules

### Wiping and erasing
- "You can erase it now" shows for 15 seconds, or until she presses OK. "Don't erase" and the reason take its place if, meanwhile, an interview of that wipe is at risk or removed, another is noted on the card, or the card is relabeled. That message stays on any screen until it's dismissed, even if the danger passes. A window that was hidden or offline is warned as soon as it can ask. The wipe stands.
- A card with no interviews noted on it is shown as empty. The warning of rule 15, on the first screen and on the card's own, links to each interview that's at risk, and says not to erase the card or record on it if it hasn't been erased yet. Such cards come first among the empty ones.

### Noting interviews, and their status
- An interview is "At risk" until it passes the same test as a wipe, since its card never counts as a copy. Once the card is wiped or lost, it's "At risk, card gone" if it has a usable copy, which is one that's neither faulty nor on a lost drive, and otherwise "No copy left". The At risk screen has the most urgent first, and then the oldest recording. The red banner counts those whose card is gone.
- An interview that's noted after its card's last wipe is shown as still on the card, even if it's dated before that wipe. One can be noted on a lost card, to record what went missing.
- An interview can't be dated before 1900, or on a day that hasn't begun anywhere on Earth. A saved date is only judged if it's changed.
- An interview that was noted on the wrong card is noted again on the right one, and a producer removes the first. Removing an interview removes the record of its copies.
- Rule 4 is judged on saving, and stops applying once every check is taken back. An assistant who is refused has nothing of that edit saved, and is told to note a new interview or to ask the producer. She may always change the program and the note. A correction keeps the checks.
- Edit and Record copying stay open on a card's screen if the card is wiped meanwhile, and save as they would from the interview's own screen. If the interview has been removed, saving says so.

### Copying and listening
- A drive has at most one copy of an interview. A faulty one can be made again, from a screen that has shown it as faulty, and then has to be heard again. Record copying says which faulty copies it would replace.
- When several interviews are recorded as copied at once, those that are "No copy left" or "Written off" as the dialog opens start unticked, with that status beside them, and can still be ticked.
- Each copy is checked by itself, and whoever made it may be the one who listens. Both names are shown. Anyone can take a check back, or remove a copy.
- An unheard copy's "…" menu stays beside "Sounds good" and "Sounds faulty" on a phone. The bare word "Faulty" is only ever a status.
- Under rule 18, a window's first good check of a replacement is refused, on any screen, with who made it again. The next press is accepted. Advice to listen to a copy counts as showing it. Only a replacement that was recorded in that same window is checked at once, so one's own from another window is refused once too.
- After "Sounds good", a message names the interview and the drive, and stays on any screen until it's dismissed or there's another. Its "Take it back" undoes that check, even if the drive has moved since. If the copy has been heard again, replaced or removed, it says so and changes nothing. "I listened again, and it's good" has no such message, since the verdict before it can't be put back.
- A move, a good check or a removal is refused if someone else has changed the thing meanwhile.

### Moving and losing
- A drive that's broken, stolen or retired is marked lost too. When a lost drive is found, its copies count again at once, with the checks that they had.
- A card's or drive's heading says "placed by" of whoever last listed, moved or found it, or "marked by" of whoever marked it lost.

### Names
- A person, place, card or drive can't be given the name of another of its kind, whatever the capitals, spaces and invisible characters. The braille blank, U+2800, counts as a space. A colleague who has been disabled keeps their name, but one that was given up is free.
- A new name has to have something visible in it, and no control character, line break (U+2028 and U+2029 included), or any of U+202A to U+202E and U+2066 to U+2069. A saved name is only judged if it's changed.
- When people rename themselves, the history gives the old name and the new, and saving the same name adds nothing. Every entry shows its maker's present name.
- If "Producer" is taken, a new ADMIN_EMAIL adds "Producer 2".

### Invitations
- When a producer is disabled or made an assistant, every unaccepted invitation that she sent, or sent again, is deleted, whatever its role and whoever else sent it. Restoring her doesn't revive it. Someone who has only been invited as a producer doesn't count as one for this, since she can't have sent any.
- An older invitation whose sender isn't known stays so when it's sent again.

### Writing off
- A producer writes off an interview that's "No copy left" from its menu, and confirms. If it has a copy or its card by then, she's refused and told which. "Take back the write-off" asks for no confirmation.
- A written-off interview has the status "Written off", which isn't red, in the catalog's filter and download too. In place of its advice it says who wrote it off, and when.
- The red banner, the number beside At risk and its card's "At risk: 1 of 2" don't count it as at risk. The banner and the number go when they have nothing to count. It comes last on the At risk screen, under "Written off". An empty card's warning still names it, and no drive lists it as "Worth copying here".
- An assistant's change ends a write-off too, and one that has ended doesn't come back by itself. If the interview is lost again, the banner counts it until a producer writes it off afresh.
- Writing off, taking back and the end of a write-off each go in the interview's history, under whoever made the change. Writing off or taking back a second time is accepted and adds nothing, so the first name and date stay.

### Planning
- The marks *full*, *staying put* and *temporary* start off, go in the history, and stay through a move, a loss or a new name. Setting one that's already set adds nothing to the history.
- A carry takes a drive that's neither lost nor staying put to another place that isn't temporary. It must save some work, add to no interview's work, and leave no interview newly all in one place, as the fire warning judges that. Nor may it take away room that an interview needs: if copies and listens alone could make one safe before that carry, they still can after it. The plan takes the carry that saves most, supposes it done, and repeats, carrying no drive twice. Among carries that save the same, a full drive's comes first. The rest of the plan supposes them all done.
- Work is counted as if there were always room, so the plan never carries a drive just to make room.
- A new copy's source is the card, unless that's wiped or lost, or else a checked copy, or else the unheard one that's to be listened to. Its drive is neither lost nor full, and is in a place with no checked, unheard or planned copy of that interview. That place may be temporary. While the card is the source, a drive kept with it is preferred. A faulty copy on the chosen drive is made again. Copies with the same source and drive are one job.
- The listens are those that each interview's advice would name after the carries, and one for each planned copy. Where either of two unheard copies would do, that's the one on the drive that was listed first. Each drive's listens are one job.
- Among copies, and among listens, jobs with an interview whose card is wiped or lost come first. Every other tie goes by name, with 2 before 10: the card or drive, then the place or source. Within a job, and in what the plan can't fix, interviews whose card is wiped or lost come first, and then they go by title.
- Cards that are "Don't wipe yet" show the plan's copies and listens for what's on them now, fewest in all first. Those that it can't free come last.
- An interview that it can't fix has no copy left, or no drive with room in a second place. It still gets any copy or listen that's possible. Those that are written off get no jobs, and come after the rest, by title, with the reason "Written off" and no red "Card gone".
- Only the first carry has a button, which opens Move, filled in. A copying job opens Record copying, filled in. Both stay open if the plan changes. A copy has its listening buttons once it's recorded.
- Where the carries save an interview work, its advice says so and links to the plan, as does its row under a drive's "Worth copying here".
- With 2,000 interviews at risk, 20 drives and 5 places, the plan comes within a second.
