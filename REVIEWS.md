# Reviews

## 2027-01-09, after a pour's number of cubes could be corrected
One small bug. No saved data was lost or wrong in anything that was tried.

**Tried.**
- On the built server: a stranger, a disabled account, inviting an existing member, extreme numbers and dates, odd text in reasons and in the spreadsheet, a repeat after a crash, and 150 races of two early tests and two corrections for the same spares. Each race had one winner.
- In scenes: correcting the number and signing after someone else's change, with a refusal, a double click, an outage or a late reply in between. Each was stopped. Also odd loads, typed loads through a reload, a cancellation and a voiding, a removed mix, a move west, and three tabs left open for a day.
- In Chromium: a withdrawn certificate of 57 results printed on A4, one of 1,201 tests, a double click on "Put back", and the correction's form on a phone.

### Bug: an open dialog vanishes from Today or Tank, and doesn't say that the pour was signed
The mix requires 3 cubes at 28 days, with a target of 50 MPa. Each pour has six 150 mm cubes.

**Input.**
1. A pour is 30 days old. Cubes 1 and 2 have 1150 kN, dated at 28 days. On Today, Tom opens "Correct cube 1 of P-001", and types 900 and "Misread". Before he sends it, cube 3 is entered at 1150 kN, also dated at 28 days, and the chief signs.
2. A pour is 3 days old. On Tank, Ann opens "Ask for an early test", and types a target of 20. The chief cancels the 28-day test, and signs.

**Right answer.** The dialog stays, and sending it says that the pour is signed. NOTES.md, under Signing off: "A dialog that was already open stays, so that whoever sends it is told." Tom needs to know, since his correction would turn "Passed" into "Failed".

**What it did.** Both dialogs vanished. Tom was left with "Nothing to crush today" and "This page has changed, and your text may not have been saved. You had typed: “900 Misread”", which names no pour, cube or cause. Ann got the same notice, with “20”. Tom's dialog also vanishes if cube 3 is entered and nobody signs, when his correction would have been accepted.

### For the owner to decide
Each of these was seen, and the rules allow it.
1. **Should a cube that's known to be broken be able to go back in the tank?** Cube 1 was written off by the app's own button, as "Crushed at 400.0 kN for a canceled test". "Put back" was offered for it, with no warning. It then counted as a spare, was granted to Ann, and took a result of 500 kN. SPEC.md says that each cube is crushed once.
2. **Should a certificate say that the number of cubes was lowered?** Cube 4 of 4 was written off with that same reason, and Tom corrected the number to 3. The certificate said "Passed", and had no cube 4 and no word of the correction. So a technician can keep any real loss of the last cubes from the client. Only the history has it.
3. **Is "A test has to be canceled first" the right advice?** (See both open questions in NOTES.md.) A pour of 5 cubes needs all 5, and lowering it to 4 is refused in those words. Its only tests are required ones, and canceling is for good. Writing cubes off and then lowering works without that, but the refusal doesn't say so. Likewise a pour of 9 with an early test of 4 can't be lowered to 6, so Ann keeps a test on cubes that don't exist.
4. **Should a load that's saved after midnight keep the day on which it was typed?** Tom pressed Save at 23:50 on day 7, in an outage, and again at 00:12. It was dated at 8 days, and a pass became "Reached late". The form had gained an empty "Crushed on, if not today", and the day can be corrected afterwards.
5. **Should a colleague at the same computer be told of a broken cube?** Tom typed 400 kN and signed out, and Ann canceled the test. The chief signed in on that browser and was told nothing, so the cube stays a spare until Tom is back.
6. **Should a pour pass when its last required test was abandoned?** The 7-day test reached its target. The 28-day test had no target, gave 8.9 MPa on its first cube, and was canceled. The finding was "Passed", and needed no remark.

## 2027-01-09, again, where the last review didn't look
No new bug. The one above is still open, since no code has changed.

**Tried.**
- Accounts, on the built server: two chiefs demoting each other at once, 40 times; the link of an invitation that was replaced, withdrawn or disabled; a reset link and a second session after a change of password; ADMIN_EMAIL naming a disabled chief, a technician and a newcomer; and invitations through a relay that was down across a restart.
- Saved data: an upgrade from before certificates, and going back, which was refused. With its journal cut short, emptied, missing or a bit off, and DATA_THERE set, the server refused to start.
- Size: 5,000 pours with 28,000 results, and 4,000 of them signed. The lists and the spreadsheet each took under 0.1 s, and Chromium drew a tank of 1,000 pours in 1.3 s.
- In Chromium: loads with commas, points and Arabic digits in four languages; half-typed days; typing before the page's script has come, and during a slow save; a double click with two broken cubes showing; the time zone's picker; odd addresses for the register; printing from a dark browser; and a certificate that was left open through an outage and then withdrawn.
- In scenes: a mix's form through a reload and an edit from another device, lost replies to a new pour and an early test, and a typed load through a full device, an ended session and a change of user.

Not tried: README.md's Dockerfile and out/backup, since this toolchain lacks the part that writes them.

### For the owner to decide
Each of these was seen. They're numbered on from the last review's.

7. **Should a result's form stop after it has dropped a load?** With replies taking 1.5 s, Tom typed 1130, 1150 and 1200 from paper, at four keys a second, with Enter after each. Cube 1 got 1130, and cube 2 got 1200, which was cube 3's. A notice said "The form was busy, so it didn't take what you typed: “1150”", but the next load was saved regardless. Mending cube 2 marks it as corrected on the certificate. At 1.2 s or less, all three were right. NOTES.md's "It takes no typing while it's being saved" isn't exact: keys that are typed then go to the next cube, unless Enter is among them.
8. **Should a broken cube's notice name its pour, when a colleague finishes the test?** On Today, Tom typed 900 for cube 3 of Pier 1, and the chief finished that test with cube 4, dated back. Pier 1's card went, and Tom was shown only "Cube 3", "Load (kN) 900" and Discard. The one form left was Pier 2's, which also offered cube 3. Neither Tank nor Pier 1's page showed the notice. NOTES.md leaves that write-off to the lab, who aren't told which pour it's for, and until then the cube is a spare.
9. **Should disabling a chief end the invitations that they sent?** Cy, a chief, invited a second address as a chief, and was then disabled. The link still worked, and that account was a chief, who could disable the first. People lists it as "Invited", but doesn't say by whom.
10. **Should a number in a search match only a whole number?** With the mix "C40/50 deck", which is the form's own example, "pier 4" found piers 1, 2, 3, 4 and 10, by the 4 in the mix's name. So did "pier 5", though there's no such pier. The register also sorts "Pier 10" before "Pier 2".
11. **Should a pour have a limit on early tests?** NOTES.md says that thousands of canceled ones slow it down. They can also use a lot of disk. On the site of 5,000 pours, a script with an engineer's account asked for and canceled 3,800 in four minutes, with the longest reasons, and the data folder reached 8.3 GB. On an empty site, 2,000 took it past 1 GB, and it had shrunk to under 100 MB soon after. Nobody could do that by hand.
