# Reviews

## 2027-01-08, of 3230e97
In the examples, Red and SD 1 are at Studio, Blue is at Home, and Ann is an assistant.

### Bugs, worst first
Both were seen on the built server, in Chromium.

**1. "Sounds good" checks a copy that was replaced during the listen, and the card becomes safe to wipe.**
- *Input.* "Pilot" is on SD 1. Ann has checked it on Red, and copied it to Blue. I open Listen or Plan, leave it in view, and play the copy on Blue. Meanwhile Ann marks that copy faulty, and two seconds later records a new copy on Blue. Two seconds after that, I press "Sounds good" once.
- *Right answer.* I'm refused and told that the copy has changed, and SD 1 stays "Don't wipe yet". NOTES.md says that a good check "is refused if someone else has changed the thing meanwhile", and that a copy that's made again "has to be heard again". The card's, the drive's and the interview's screens do refuse that same press.
- *What it did.* It saved the check with no message, and called SD 1 safe to wipe, though nobody had heard the new copy. My row had gone and come back, and read just as before, so I'd only know if I'd been watching it.
- If Ann removes the copy and records it again, in place of marking it faulty, all five screens accept the press.

**2. A blank character makes a second "Studio", or takes a colleague's name.** This is minor, since it takes an unusual paste.
- *Input.* With Studio listed, add the place "Studio" followed by U+2800 (the braille blank, which is drawn as a space). Add a place that's just U+2800. Under Your account, change my name to "Ann" followed by U+2800.
- *Right answer.* All three are refused. NOTES.md says that a name can't be another's "whatever the capitals, spaces and invisible characters", that it "has to have something visible in it", and that nobody can rename themselves to a colleague's name. Its exception is for letters of other alphabets.
- *What it did.* It accepted all three. Drives showed two places headed "Studio" and one with no heading, and I was shown as "Ann".

### For the owner to decide
I saw each of these, but you may want it as it is.
1. **Should "You can erase it now" go when it stops being true?** I wipe SD 1, and a second later Ann marks Blue lost. The message stays for its 15 seconds, or longer while the pointer is on it. The red banner comes up, but names no card, and with ten cards SD 1's "don't erase it" was below the bottom of the window.
2. **Should writing off mention a wiped card that may not have been erased?** "Pilot" is in SD 1's latest wipe, and Red and Blue are lost. SD 1 warns that it may still hold "Pilot". But the interview says "No good copy is left, unless a lost card or drive turns up", and the write-off's question doesn't mention SD 1. So I could give up on it without looking at the card.
3. **Should an assistant be told that she's ending a write-off?** This goes with the open question in NOTES.md. Ann marks a lost card found by mistake, and lost again. Neither dialog mentions my write-off, which has then ended, and only a producer can put it back.
4. **Should the history say when a date was changed along with a title?** Ann changes both in one edit, and the only entry is "renamed “Pilot” to “Pilots”". Nothing shows that the date changed.
5. **Should a dismissal undo a promotion of someone who hasn't joined yet?** I invite Di as an assistant. Bo, a producer, makes Di a producer before she accepts, and I then disable Bo. Di's link still works, since I sent it, and she joins as a producer.
6. **Should someone who notes an interview be told that the card was just wiped?** Ann has "Note an interview" open for "Baker", which is on SD 1. I mark SD 1 wiped, and she saves with no warning. If I've erased it, "Baker" is gone, but it's shown as still on the card, and isn't in the banner. You've settled how such an interview is shown, so this is only about warning her.

I didn't list again the other gaps in NOTES.md that you've settled, such as names that look alike.

### What I tried, and found nothing else
- 6,000 random steps on the built server, against a model of my own, comparing every status and both counts after each. They included write-offs, wipes, a kill and restart in each run, and following the plan to its end.
- Two wipes raced with a loss, 100 times. A store that was cut short, which the server refused to open.
- A stranger, an assistant and a disabled producer. Invitations to an address that's in use, after a demotion, and with 130 pending. Restarts with ADMIN_EMAIL set to a member's address.
- Dialogs and menus left open while a colleague moved, lost, renamed, wiped or checked something. Double clicks, lost and late replies, and going offline.
- Odd dates and titles, and the catalog's search and sorting. The longest names on a phone, where only Drives overflowed, with labels of 40 Ws.
- 2,000 and 10,000 interviews at risk. Each of the large queries took under 0.6 s. The slowest thing on the page was recording a whole job of copies, at 2 s and 13 s.
