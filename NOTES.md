# Notes

## Rules that always hold
1. While an early test is waiting, the tank has enough cubes for it and for every required test of that pour, even when two engineers ask at once.
2. Only a loss leaves the required tests short. It withdraws early tests newest first, even one that's begun, and stops as soon as the rest are covered.
3. Each cube is crushed once. One that has a result, or is written off as crushed, is never taken away, put back in the tank or moved to another test. Such a write-off keeps its reason, even if its pour is voided.
4. A load is never saved with some of its keys missed, or under another cube than the one that it was typed for.
5. A result's day is checked whenever it's saved, and is then from its test's day to today. No test is crushed on more cubes than it takes.
6. A finished test is never canceled. A canceled one never comes back, and gains no result.
7. A required test is never "Target reached" if one of its cubes was crushed after its allowance.
8. A pour has 1 to 60 cubes, numbered from 1 with no gaps. A correction leaves exactly the number that was asked for, and changes no test and no cube that's kept.
9. No pour is ever deleted. Every change to one is in its history, which is never edited.
10. A certificate is never removed, and never changes except to be withdrawn, once and for good. Numbers run from C-001 with no gaps, and none is used twice.
11. A pour has at most one certificate in force. While it has one, the pour is just as that says, even if a correction was sent at the moment of signing.
12. No certificate says "Passed" if a required test with a target was missed, reached late, scattered or canceled.
13. Nobody joins without an invitation, or by one that's known to be from someone who is no longer a chief who can sign in.
14. Someone who isn't signed in sees nothing, and the others do only what this table allows. An engineer asks for a test in their own name.

| | Engineer | Technician | Lab chief |
|-|-|-|-|
| See every pour, spare, result, history and certificate | yes | yes | yes |
| Ask for an early test | yes | | |
| Cancel an early test | their own | | any |
| Register a pour, and edit its description | | yes | yes |
| Correct a pour's number of cubes | | yes | yes |
| Enter or correct a result | | yes | yes |
| Write off a cube, or put it back | | yes | yes |
| Set the mixes and the site's time zone | | | yes |
| Add or cancel a pour's required test, or void the pour | | | yes |
| Sign a pour off, or reopen it | | | yes |
| Invite people, give roles, change names, and see email addresses | | | yes |

## Other rules
### Days
- "Today" is the date in the site's time zone. An age is in whole days from the day of casting, and a test's is 1 to 365.
- The chief may move the time zone west, even if that leaves a result or a casting dated after today. Such a pour is "0 days old" until the site's date passes that day, and the days to its tests are still counted from today.

### Pours and mixes
- A pour can't be registered with fewer cubes than its mix's tests take, or as cast in the future or over a year ago. Its form suggests today, and holds to that day once it's begun, even past midnight.
- Changing a mix doesn't change the pours that have been registered. The chief changes such a pour on its own page.
- A pour that was registered by mistake can be voided until one of its cubes has a result. It keeps its number.

### Asking for tests, and canceling them
- An early test is granted whole or not at all, and may take every spare. Its day is today or later, after the day of casting, and before the pour's last required test.
- A required test that the chief adds to a pour also comes from the spares, and isn't for a day that has passed.
- An overdue test keeps its cubes until it's crushed or canceled. Canceling a test partway frees the rest and keeps its results.
- An engineer who has been made a technician can't cancel the tests that they asked for. Those stay booked.
- An engineer's early tests stay on their list while they're waiting, and for a week after they were due or crushed. So one that's withdrawn when it's over a week overdue just leaves the list.

### Results
- A result may be dated back, for a load that was noted on paper. It shows the age at which its cube was really crushed.
- The lab can correct a result's load or day, or a pour's cube size, with a reason and nobody's approval. The history keeps the old value, and a finished test's verdict may change. A new size works out every strength again.
- A result's form offers the first cube in the tank, and holds to its cube once the technician has begun, even through a reload. It keeps the day of crushing for the next cube, and however it's sent, the keyboard goes back to the load. It can't be begun until the page has finished loading.
- That form takes no typing while it's being saved, and no Tab. If it misses a key then, or a character that's typed on one of its buttons, it says so, and takes and saves nothing until the technician presses "Go on" or reloads. A key that enters nothing, such as a second Enter or a lone Shift, isn't missed. If the form goes first, a toast says that it missed some typing.

### Verdicts
- A test has no mean or verdict until all of its cubes are crushed. Its mean is rounded down to 0.1 MPa, so that rounding never reaches a target.
- A required test's allowance is a tenth of its age, rounded down: no days at 7, two at 28 and five at 56. If its mean reaches its target but any cube was crushed later than that, it's "Reached late", which is a warning. A miss is "Below target" however late, and lateness doesn't change the verdict of an early test or of one with no target.
- A test is marked as scattered if its highest and lowest results differ by more than 15% of its mean.

### Write-offs
- A write-off's warning names each early test that it would withdraw, with its day and its engineer, and keeps up while it's open. A test that's granted just as it's sent can be withdrawn unnamed. A small new test goes even if it would have fitted once a larger old one had gone.
- If losses leave too few cubes even for the required tests, the pour is marked as short, and the chief decides which to cancel.
- If a test is canceled or withdrawn under a typed load, its typist is told the pour, the test and the cube, on every screen, until they discard the load or write the cube off as crushed. They can mend the load first, and are warned that it can't be undone. That adds no result, and isn't offered if the cube has left the tank.
- Any write-off whose reason is in those words (README.md has them) counts as crushed, whoever typed it and whenever. Its load may be anything that has a digit, and spaces at either end don't count. "Put back" isn't offered for it.

### Correcting the number of cubes
- It's done from the More menu on the pour's page. The right number counts all the cubes that were cast, and takes a reason. The history gains one line, with both numbers and the reason. The same number is refused, and so is a void pour.
- Raising it adds cubes to the tank, numbered on from the last, even if they're too few to end a shortage.
- Lowering it takes away the highest-numbered cubes, including any that were written off. They then aren't losses on the pour's page, so a pour can be "Short of cubes" with none listed.
- Lowering is refused if it would take a crushed cube (rule 3), or more cubes from the tank than the pour has spare. The refusal for spares says that a test has to be canceled first, or that cubes which were never cast can be written off first.

### Signing off
- A pour is "Ready to sign" when it isn't void or signed, and no test is waiting, required or early.
- The chief first sees the certificate as it will be, apart from its number, and how many cubes are left in the tank. Signing writes those off, as "Discarded at sign-off".
- The finding goes by the required tests that have a target, and no others. It's "Failed" if one is "Below target". Otherwise it's "Passed" if there's at least one, and each is "Target reached" and isn't scattered. Otherwise it's "Inconclusive".
- The chief may add a remark of up to 500 characters, and has to unless it's "Passed". A blank one counts as none.
- A certificate has its own page, without the app's menus, which is linked from its pour. It gives the pour's mark, part, ticket, mix, day of casting and cube size; every test with its target, mean, status, and any scatter or reason for canceling; each result; each written-off cube and its reason; and the finding, the remark, who signed and the site's date then. Its names are as they were at signing, and it says that it isn't a conformity assessment to any code.
- A signed pour refuses every change but reopening, even the chief's, and says why. No screen offers one.
- Reopening takes a reason, of up to 120 characters like any other. The discarded cubes stay written off unless they're put back.
- A withdrawn certificate stays readable and linked, and is marked "Withdrawn", on each printed sheet too. It keeps who withdrew it, by their name then, with the site's date and the reason.

### When a colleague gets there first
- An open dialog stays, with its typing, when its pour, test or person leaves the list, or its pour is signed or voided. Sending it is then accepted, or refused with a reason. The More menu's dialogs, "Require another test" and Reopen close if their user's role loses that menu or button.
- Someone who is stopped by one of these changes is told, and may then press again.

| They're | They're stopped by a change to | Since |
|-|-|-|
| Correcting a load | that load, and not its day | the dialog opened |
| Correcting a day | that day, and not its load | the dialog opened |
| Canceling a test | the cubes that it's waiting for | the dialog opened |
| Correcting the number of cubes | that number, even if it has been changed back | the dialog opened |
| Voiding a pour | its description | the pour's page opened |
| Signing a pour | anything about it, even if that has been undone, but not a name or today's date | the preview opened |

- A reopening is refused, however often it's sent, unless the certificate in force is the one that the chief began with.

### Invitations
- An invitation belongs to the chief who last sent it. Changing the invited person's role, or a link from "Forgot your password?", doesn't make it someone else's.
- If that chief is disabled or given another role, each of theirs that hasn't been accepted is withdrawn, and enabling them brings none back. Anyone who has accepted keeps their account.

### The register and the spreadsheet
- A search of the tank or the register finds the pours that have all of its words, in any order, in their mark, part, ticket or mix. In the register, a word may also be the whole number of one of a pour's certificates, such as C-001, even a withdrawn one.
- A pour's standing is the first that applies of Void, Below target, Short of cubes, Reached late, Testing, Test canceled and Complete. An early test that misses means "not yet", and doesn't count against it.
- A pour's latest mean is from the test that was finished last. If that's two on one day, it's the required one.
- The register's "Certificate" has the number and finding of the one in force, or "Ready to sign", or nothing. It can be filtered by each finding and by "Ready to sign". It sorts from nothing, to ready, to the certificates by number.
- The spreadsheet's "Test status" is Waiting, Canceled, Done, Target reached, Reached late or Below target. Its last column, "Certificate", has the number in force, or nothing.
