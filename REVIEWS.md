# Reviews

## 2027-01-08, of 3230e97
In the examples, Red and SD 1 are at Studio, Blue is at Home, and Ann is an assistant.

### Bugs, worst first
Both were seen on the built server, in Chromium.

**1. "Sounds good" checks a copy that was replaced during the listen, and the card becomes safe to wipe.**
- *Input.* "Pilot" is on SD 1. Ann has checked it on Red, and copied it to Blue. I open Listen or Plan, leave it in view, and play the copy on Blue. Meanwhile Ann marks that copy faulty, and two seconds later records a new copy on Blue. Two seconds after that, I press "Sounds good" once.
- *Right answer.* I'm refused and told that the copy has changed, and SD 1 stays "Don't wipe yet". NOTES.md says that a good check "is refused if someone else has changed the thing meanwhile", and that a copy that's made again "has to be heard again". The card's, the drive's and the interview's screens do refuse that same press.
- *What it did.* It saved the check with no message, and called SD 1 safe to wipe, though nobody had heard the new copy. My row had gone and come back, and read just as before, so I'd only know if I'd been watching it.
- If Ann removes the copy and records it again, in place of marking it faulty, all five screens accept the press.

**2. A blank character makes a second "Studio", or takes a colleague's name.** This is minor, since it takes an unusual paste.
- *Input.* With Studio listed, add the place "Studio" followed by U+2800 (the braille blank, which is drawn as a space). Add a place that's just U+2800. Under Your account, change my name to "Ann" followed by U+2800.
- *Right answer.* All three are refused. NOTES.md says that a name can't be another's "whatever the capitals, spaces and invisible characters", that it "has to have something visible in it", and that nobody can rename themselves to a colleague's name. Its exception is for letters of other alphabets.
- *What it did.* It accepted all three. Drives showed two places headed "Studio" and one with no heading, and I was shown as "Ann".

### For the owner to decide
I saw each of these, but you may want it as it is.
1. **Should "You can erase it now" go when it stops being true?** I wipe SD 1, and a second later Ann marks Blue lost. The message stays for its 15 seconds, or longer while the pointer is on it. The red banner comes up, but names no card, and with ten cards SD 1's "don't erase it" was below the bottom of the window.
2. **Should writing off mention a wiped card that may not have been erased?** "Pilot" is in SD 1's latest wipe, and Red and Blue are lost. SD 1 warns that it may still hold "Pilot". But the interview says "No good copy is left, unless a lost card or drive turns up", and the write-off's question doesn't mention SD 1. So I could give up on it without looking at the card.
3. **Should an assistant be told that she's ending a write-off?** This goes with the open question in NOTES.md. Ann marks a lost card found by mistake, and lost again. Neither dialog mentions my write-off, which has then ended, and only a producer can put it back.
4. **Should the history say when a date was changed along with a title?** Ann changes both in one edit, and the only entry is "renamed “Pilot” to “Pilots”". Nothing shows that the date changed.
5. **Should a dismissal undo a promotion of someone who hasn't joined yet?** I invite Di as an assistant. Bo, a producer, makes Di a producer before she accepts, and I then disable Bo. Di's link still works, since I sent it, and she joins as a producer.
6. **Should someone who notes an interview be told that the card was just wiped?** Ann has "Note an interview" open for "Baker", which is on SD 1. I mark SD 1 wiped, and she saves with no warning. If I've erased it, "Baker" is gone, but it's shown as still on the card, and isn't in the banner. You've settled how such an interview is shown, so this is only about warning her.

I didn't list again the other gaps in NOTES.md that you've settled, such as names that look alike.

### What I tried, and found nothing else
- 6,000 random steps on the built server, against a model of my own, comparing every status and both counts after each. They included write-offs, wipes, a kill and restart in each run, and following the plan to its end.
- Two wipes raced with a loss, 100 times. A store that was cut short, which the server refused to open.
- A stranger, an assistant and a disabled producer. Invitations to an address that's in use, after a demotion, and with 130 pending. Restarts with ADMIN_EMAIL set to a member's address.
- Dialogs and menus left open while a colleague moved, lost, renamed, wiped or checked something. Double clicks, lost and late replies, and going offline.
- Odd dates and titles, and the catalog's search and sorting. The longest names on a phone, where only Drives overflowed, with labels of 40 Ws.
- 2,000 and 10,000 interviews at risk. Each of the large queries took under 0.6 s. The slowest thing on the page was recording a whole job of copies, at 2 s and 13 s.

## 2027-01-08, second review, of 2dde0f7
The code is the same as in the review above, so its two bugs are still open. The examples are set up as they are there.

### Bugs, worst first
Each breaks the same rule as a bug above, but by other steps, so mending just the steps above would leave these. Both were seen on the built server, in Chromium.

**1. "Sounds good" also checks a replaced copy on the card's and the drive's screens, which the first review found to refuse it.**
- *Input.* "Pilot" and "Baker" are on SD 1. Each is checked on Red, and unheard on Blue. I open SD 1's screen and play both copies on Blue. Just after I begin, Ann marks Blue's "Pilot" faulty, and two seconds later records a new copy there. Ten and a half minutes later, I press "Sounds good" for "Baker", and then for "Pilot".
- *Right answer.* The second press is refused, and SD 1 says "Don't wipe this card yet". NOTES.md says that a good check "is refused if someone else has changed the thing meanwhile". After the same wait, it is refused if I press "Pilot" first.
- *What it did.* It saved both with no message, and called SD 1 "Safe to wipe", though nobody had heard the new copy.
- *Two more ways, which need no wait.* After Ann's two changes, the first press is also accepted if:
  - I'm on the screen of a drive with 100 copies, and scroll to the bottom and back. It's refused if I don't scroll, or if the drive has 60.
  - I'm on the card's screen, and go to At risk and then Back. It's refused if I only hide the window and show it again.

**2. A name that's written backward, between invisible characters, passes for a colleague's or a place's.** This is minor, since it has to be done on purpose.
- *Input.* Cy, an assistant, changes her name to U+202E, "nnA", U+202C. Those two characters have the text between them drawn right to left. She adds the place U+202E, "oidutS", U+202C, and lists the drive Black there. She copies "Pilot", which is checked on Red, to Black, and finds it good.
- *Right answer.* Both names are refused, or aren't drawn as "Ann" and "Studio". NOTES.md says that nobody can rename themselves to a colleague's name, and that a place can't have another's "whatever the capitals, spaces and invisible characters". These use no letter of another alphabet.
- *What it did.* It accepted both. SD 1 was "Safe to wipe", with copies on "Red (Studio)" and "Black (Studio)". Cy's copy read "Copied by Ann" and "Heard by Ann", just like Ann's own.

### For the owner to decide
I saw each of these, but you may want it as it is.
1. **Should a check be refused if the interview was retitled during the listen?** "Pilot" is unheard on Red and Blue. While I play those, Ann changes its title to "Baker", which she may do until a copy is marked good. My two presses of "Sounds good" are accepted, and "Baker" makes its card safe to wipe. The new title is on my screen, but nothing points it out. Record copying is accepted too, and there the open dialog still says "Pilot" while the history says that I copied "Baker". That's harmless for a mended spelling, but not if she has reused the entry for another recording.
2. **Should "Sounds good" say which copy it has checked?** Listen has "Choir", "Keeper" and "Ferryman" on Blue, and I rest the pointer on the button for "Keeper". Ann checks "Choir", so the rows move up. I click a second and a half later, and "Ferryman" is checked. Its row goes, with no message that names it and no way on that screen to take it back.

### What I tried, and found nothing else
- Upgrades from the releases with no plan and with no write-offs, after a kill, with screens open and an invitation pending.
- A disk that refused writes during a wipe, and a second server on the same data. Plain http under a name on a local network.
- Invitations through a mail relay that was down until after a restart. Links that had been replaced or withdrawn, or that were older than a disabling or a new password. Two producers demoting each other at once, 100 times.
- A session that ended under an open dialog, another person signing in on the same browser, Back after signing out, and nine windows at once.
- Move and Record copying while their choices were added to or renamed, and Move while its place was removed. Checking a copy just after moving its drive myself, and holding Enter down on "Sounds good".
- The download, with formulas, quotes and line breaks in titles, and after a search. The filter for programs. Dates in zones from UTC−11 to UTC+14.
- Twelve screens at six widths from 320 to 1,000 pixels, two in dark mode, and scrolling through 900 copies to listen to.
- Wiping a card of 3,000 interviews, and paging through 15,000 entries of history while more were added.
- The plan for 2,000 interviews, with up to 20 copies each and up to 12 carries, which took at most 0.15 s. With 5,000 interviews, 100 drives, 15 places and 50 carries, it took 5 s.

I couldn't try a backup or the Dockerfile, since `stet deploy docker` needs a tool that this toolchain lacks. `stet release --verify` built the release, but lacks another that it needs to verify it.
