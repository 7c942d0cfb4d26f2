# Reviews

## 2027-01-09, after a pour's number of cubes could be corrected
One small bug. No saved data was lost or wrong in anything that was tried.

**Tried.**
- On the built server: a stranger, a disabled account, inviting an existing member, extreme numbers and dates, odd text in reasons and in the spreadsheet, a repeat after a crash, and 150 races of two early tests and two corrections for the same spares. Each race had one winner.
- In scenes: correcting the number and signing after someone else's change, with a refusal, a double click, an outage or a late reply in between. Each was stopped. Also odd loads, typed loads through a reload, a cancellation and a voiding, a removed mix, a move west, and three tabs left open for a day.
- In Chromium: a withdrawn certificate of 57 results printed on A4, one of 1,201 tests, a double click on "Put back", and the correction's form on a phone.

### Bug: an open dialog vanishes from Today or Tank, and doesn't say that the pour was signed
The mix requires 3 cubes at 28 days, with a target of 50 MPa. Each pour has six 150 mm cubes.

**Input.**
1. A pour is 30 days old. Cubes 1 and 2 have 1150 kN, dated at 28 days. On Today, Tom opens "Correct cube 1 of P-001", and types 900 and "Misread". Before he sends it, cube 3 is entered at 1150 kN, also dated at 28 days, and the chief signs.
2. A pour is 3 days old. On Tank, Ann opens "Ask for an early test", and types a target of 20. The chief cancels the 28-day test, and signs.

**Right answer.** The dialog stays, and sending it says that the pour is signed. NOTES.md, under Signing off: "A dialog that was already open stays, so that whoever sends it is told." Tom needs to know, since his correction would turn "Passed" into "Failed".

**What it did.** Both dialogs vanished. Tom was left with "Nothing to crush today" and "This page has changed, and your text may not have been saved. You had typed: “900 Misread”", which names no pour, cube or cause. Ann got the same notice, with “20”. Tom's dialog also vanishes if cube 3 is entered and nobody signs, when his correction would have been accepted.

### For the owner to decide
Each of these was seen, and the rules allow it.
1. **Should a cube that's known to be broken be able to go back in the tank?** Cube 1 was written off by the app's own button, as "Crushed at 400.0 kN for a canceled test". "Put back" was offered for it, with no warning. It then counted as a spare, was granted to Ann, and took a result of 500 kN. SPEC.md says that each cube is crushed once.
2. **Should a certificate say that the number of cubes was lowered?** Cube 4 of 4 was written off with that same reason, and Tom corrected the number to 3. The certificate said "Passed", and had no cube 4 and no word of the correction. So a technician can keep any real loss of the last cubes from the client. Only the history has it.
3. **Is "A test has to be canceled first" the right advice?** (See both open questions in NOTES.md.) A pour of 5 cubes needs all 5, and lowering it to 4 is refused in those words. Its only tests are required ones, and canceling is for good. Writing cubes off and then lowering works without that, but the refusal doesn't say so. Likewise a pour of 9 with an early test of 4 can't be lowered to 6, so Ann keeps a test on cubes that don't exist.
4. **Should a load that's saved after midnight keep the day on which it was typed?** Tom pressed Save at 23:50 on day 7, in an outage, and again at 00:12. It was dated at 8 days, and a pass became "Reached late". The form had gained an empty "Crushed on, if not today", and the day can be corrected afterwards.
5. **Should a colleague at the same computer be told of a broken cube?** Tom typed 400 kN and signed out, and Ann canceled the test. The chief signed in on that browser and was told nothing, so the cube stays a spare until Tom is back.
6. **Should a pour pass when its last required test was abandoned?** The 7-day test reached its target. The 28-day test had no target, gave 8.9 MPa on its first cube, and was canceled. The finding was "Passed", and needed no remark.
