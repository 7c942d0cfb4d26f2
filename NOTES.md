# Notes

## Rules that always hold
1. An early test only gets cubes that the remaining required tests don't need, even when two engineers ask at once.
2. While an early test is waiting, the tank has enough cubes for it and for every required test of that pour.
3. Each cube is crushed once. One that's recorded as crushed, by a result or by being written off as crushed, is never taken away, put back in the tank or moved to another test, and a canceled test gains no result.
4. An engineer never enters a result, changes its load or its day, or takes a cube out of the tank.
5. Only the lab chief decides which tests are required, at what ages and on how many cubes.
6. An early test is asked for by an engineer in their own name, and no other engineer can cancel it.
7. A result's day is checked as it's saved, and is then from its test's day to today. No test is crushed on more cubes than it takes.
8. No pour is ever deleted. Every change to one is in its history, which is never edited.
9. A finished test is never canceled, and a canceled one never comes back.
10. Only a loss leaves the required tests short. It withdraws early tests newest first, and stops as soon as the rest are covered.
11. A required test is never "Target reached" if one of its cubes was crushed after its allowance.
12. A certificate is never removed, and never changes except to be withdrawn, once and for good. Numbers run from C-001 with no gaps, and none is used twice.
13. A pour has at most one certificate in force. While it has one, the pour is just as that says, even if a correction was sent at the moment of signing.
14. Only the chief signs or reopens a pour.
15. No certificate says "Passed" if a required test with a target was missed, reached late, scattered or canceled.
16. Only a technician or the chief changes a pour's number of cubes.
17. Once a correction of that number is accepted, the pour has exactly that many cubes, numbered from 1 with no gaps, and each cube that it keeps is as it was.
18. A load is never saved with some of its keys missed, or under another cube than the one that it was typed for.
19. Once someone is no longer a chief who can sign in, nobody joins by an invitation that's known to be theirs.

| | Engineer | Technician | Lab chief |
|-|-|-|-|
| See every pour, spare, result, history and certificate | yes | yes | yes |
| Ask for an early test | yes | | |
| Cancel an early test | their own | | any |
| Register a pour, and edit its description | | yes | yes |
| Correct a pour's number of cubes | | yes | yes |
| Enter or correct a result | | yes | yes |
| Write off a cube, or put it back | | yes | yes |
| Set the mixes and the site's time zone | | | yes |
| Add or cancel a pour's required test, or void the pour | | | yes |
| Sign a pour off, or reopen it | | | yes |
| Invite people, give roles, change names, and see email addresses | | | yes |

Someone who isn't signed in sees nothing, and nobody joins without an invitation.

## Other rules
- "Today" is the date in the site's time zone, which is UTC until the chief sets it. An age is in whole days from the day of casting.
- The chief may set a time zone in which today's results are dated tomorrow, so a move west can leave one dated after today for some hours. It can also put today before a pour's day of casting. That pour is "0 days old" until the site's date passes that day, and the days to its tests are still counted from today.
- A pour can't be registered with fewer cubes than its mix's tests take, or as cast in the future or over a year ago.
- A new pour's form suggests today as its day of casting, and holds to that day once it's begun, even past midnight.
- Changing a mix doesn't change the pours that are already in the tank, since their cubes were cast for the old tests. The chief changes such a pour on its own page.
- A pour has up to 60 cubes, and a test's age is 1 to 365 days.
- An early test is granted or refused at once, and whole. Its day is today or later, after the day of casting, and before the pour's last required test.
- An engineer may ask for any number of early tests, and take every spare. A canceled test stays in its pour for good, so thousands of them slow that pour down.
- An engineer who has been made a technician can't cancel the tests that they asked for. Those stay booked, and the chief can cancel them.
- An overdue test keeps its cubes until it's crushed or canceled. Its results show the age at which they were really crushed.
- A result may be dated back as far as its test's day, for a load that was noted on paper.
- The lab can correct a result's load, with a reason, and the old one stays in the pour's history. Correcting a load, a day or the cube size can change a finished test's verdict, and a technician needs nobody's approval for it.
- A load that's saved under the wrong cube or test stays there. Nor can a pour's day of casting or mix be mended once it has a result.
- The lab can correct a result's day, with a reason, to any other from its test's day to today. The result is then in their name and marked as corrected, and the history gives both days. They're stopped if someone else has just changed that day, but not by a change to the load.
- A result's form offers the first cube in the tank, and holds to its cube once the technician has begun, even through a reload. It keeps the day of crushing for the next cube, and however it's sent, the keyboard goes back to the load. It can't be begun until the page has finished loading.
- A result's form takes no typing while it's being saved, and no Tab. If it misses a key then, or a character that's typed on one of its buttons, it says so, and takes and saves nothing until the technician presses "Go on". A key that enters nothing, such as a second Enter or a lone Shift, isn't missed. If the form goes first, as after a test's last cube or a link, a toast says that it missed some typing. A reload starts it afresh.
- A load that's refused or can't be sent stays in its field, with the reason, and takes no extra step to send again.
- If a test is canceled or withdrawn under a typed load, whoever typed it is told the pour, the test and the cube, on every screen of that browser, until they discard the load or write the cube off. That's a write-off with the usual warning, for the reason "Crushed at 800.0 kN for a canceled test". It adds no result, and the notice says that it can't be undone. They can mend the load first. It isn't offered if the cube has left the tank.
- A cube is written off as crushed if its reason is in just those words, whoever typed them and whenever. The load may be anything that has a digit, and spaces at either end don't count. "Put back" isn't offered for it, and is refused with the reason.
- If a colleague finishes a test with another cube under a typed load, that isn't a cancellation, so no write-off is offered. The technician is shown the cube and the load, with Discard, and the cube counts as a spare until the lab writes it off by hand.
- Strength is the failure load over the cube's face, rounded to 0.1 MPa. A test's mean is that of those strengths, rounded down, so that rounding it never reaches a target.
- The lab can correct a pour's cube size, with a reason. That works out all of its strengths again.
- A test has no mean or verdict until all of its cubes are crushed. Canceling it partway frees the rest and keeps the results.
- A test may be canceled after a poor first result, by the chief, or by its engineer if it's early. It then has no verdict, so its pour is never "Below target" for it.
- A test reaches its target if the mean of its cubes is at least that. That isn't a conformity assessment to EN 206 or any other code.
- A required test's allowance is a tenth of its age, rounded down: no days at 7, two at 28 and five at 56. If its mean reaches its target but any cube was crushed later than that, it's "Reached late", which is a warning. A miss is "Below target" however late, and lateness doesn't change the verdict of an early test or of one with no target.
- A test is marked as scattered if its highest and lowest results differ by more than 15% of its mean.
- A required test that the chief adds to a pour also comes from the spares, and isn't for a day that has passed.
- A loss can withdraw an early test that's begun, and a small new one that would have fitted once a larger old one had gone.
- A write-off's warning names each early test that it would withdraw, with its day and its engineer, and keeps up while it's open. The write-off doesn't stop for a test that's granted just as it's sent.
- If losses leave too few cubes even for the required tests, the pour is marked as short, and the chief decides which to cancel.
- Putting a written-off cube back doesn't bring back an early test that was withdrawn.
- A pour that was registered by mistake can be voided until one of its cubes has a result. It keeps its number, and a cube that's written off as crushed keeps its reason. If its description has changed since the chief opened it, they're told, and have to press again.
- A pour's results and history show each person's present name. Nothing records a renaming, or a change of role, mix or time zone.
- An open dialog stays, with its typing, when its pour, test or person leaves the list, or its pour is voided. Sending it is then accepted, or refused with the reason. On a pour that has just been voided, a write-off and "Require another test" are refused without a word of the voiding. A correction or a cancellation is stopped once by a colleague's change to what it shows, from when it's opened.
- An invitation belongs to the chief who last sent it. If they're disabled or given another role, each of theirs that hasn't been accepted is withdrawn, and enabling them brings none back. Changing an invited person's role, or a link from "Forgot your password?", doesn't make it someone else's.
- A search of the tank or the register finds the pours that have all of its words, in any order, in their mark, part, ticket or mix. In the register, a word may also be the whole number of one of a pour's certificates, such as C-001, even a withdrawn one.
- The spreadsheet's "Test status" is Waiting, Canceled, Done, Target reached, Reached late or Below target. Its last column, "Certificate", has the number in force, or nothing.
- The register's "Certificate" has the number and finding of the one in force, or "Ready to sign", or nothing. It can be filtered by each finding and by "Ready to sign". It sorts from nothing, to ready, to the certificates by number.
- The register's latest mean is from the test that was finished last. If that's two on one day, it's the required one.
- A pour's standing in the register is the first that applies of Void, Below target, Short of cubes, Reached late, Testing, Test canceled and Complete.
- The register only marks a pour as below target for a required test. An early test that misses means "not yet".
- An engineer's early tests stay on their list while they're waiting, and for a week after they were due or crushed. So one that's withdrawn when it's over a week overdue just leaves the list.

### Correcting the number of cubes
- It's done from the pour's page, which shows the present number. The right one is from 1 to 60, counts all the cubes that were cast, and takes a reason. The history gains one line, with both numbers and the reason.
- Raising it adds cubes to the tank, numbered on from the last, even if they're too few to end a shortage. It doesn't bring back an early test that was withdrawn.
- Lowering it takes away the highest-numbered cubes, including any that were written off. They aren't losses, and neither the pour's page nor a new certificate lists them. The history and a withdrawn certificate still do.
- Lowering is refused if it would take away a cube that has a result or is written off as crushed (rule 3), or more cubes from the tank than the pour has spare (rules 2 and 10). So a correction never changes a test. The refusal for spares says that a test has to be canceled first, or that cubes which were never cast can be written off first.
- A pour that's already short may lose written-off cubes that way, since it gets no shorter. It can then be "Short of cubes" with no loss on its page, though the write-off stays in its history.
- The same number is refused, and so is a void or signed pour.
- Whoever is correcting it is stopped and told if someone else has changed the number since they opened the form, even if it has been changed back. They may then press again. No other change stops them.

### Signing off
- A pour is "Ready to sign" when it isn't void or signed, and no test is waiting, required or early.
- The chief first sees the certificate as it will be, apart from its number, and how many cubes will be discarded. Any change to the pour after that stops them, even one that has been undone. A renaming or a new day doesn't, and the certificate has the names and the date as they are at signing.
- Signing writes off the cubes left in the tank, as "Discarded at sign-off".
- The finding goes by the required tests that have a target, and no others. It's "Failed" if one is "Below target". Otherwise it's "Passed" if there's at least one, and each is "Target reached" and isn't scattered. Otherwise it's "Inconclusive".
- The chief may add a remark of up to 500 characters, and has to unless it's "Passed". A blank one counts as none.
- A certificate has its own page, without the app's menus, which is linked from its pour. It gives the pour's mark, part, ticket, mix, day of casting and cube size; every test with its target, mean, status, and any scatter or reason for canceling; each result; each written-off cube and its reason; and the finding, the remark, who signed and the site's date then. It says that it isn't a conformity assessment to any code.
- A signed pour refuses every change but reopening, even the chief's, and says why. No screen offers one. A dialog that was already open stays, so that whoever sends it is told.
- Reopening takes a reason, of up to 120 characters like any other. It's refused unless the certificate in force is the one that the chief began with, however often they press.
- A withdrawn certificate stays readable and linked, and is marked "Withdrawn", on each printed sheet too. It keeps who withdrew it, by their name then, with the site's date and the reason.
- A reopened pour works as before, and its discarded cubes stay written off unless they're put back. Signing it again issues a new number. Signing and reopening are both in its history.
