# Curing Tank

A viaduct site's register of concrete test cubes. The lab chief sets each mix's required tests. Technicians register pours, see what to crush today and enter the loads. They can correct a pour's number of cubes from the More menu on its page. Site engineers see each pour's spares, and ask for early tests, which are granted at once if the required tests can do without those cubes. Once a pour's tests are over, the chief signs it off, which locks it and issues a certificate to print for the client. NOTES.md says who may do what, and has the rules.

    ADMIN_EMAIL=you@example.com ADMIN_PASSWORD=a-long-password stet run --watch

Open http://127.0.0.1:8081 and sign in with those, as the lab chief. Set the site's time zone, add a mix, and invite the others. With no mail settings, their links are printed in the terminal. That command and `stet test` need Node 22.15 or later.

**If a test is canceled after its cube is crushed,** the app only knows of the broken cube from a load that has been typed, and only tells whoever typed it, in that browser. It then offers to write that cube off. If nothing was typed, the lab has to write the cube off by hand, on its pour's page. Until then it counts as a spare.

**A load that's refused or can't be sent stays in its field,** and more typing is added to it. So 40 and then 38 can be saved as 4038 kN.

**A write-off is only final if its reason is in the app's words,** "Crushed at 800.0 kN for a canceled test", with any load. That includes one that's typed by hand, or that an earlier release saved. With any other words, even "Crushed by mistake", the lab can put the cube back, or take it away by lowering the number of cubes. A cube that an earlier release let back into the tank is still there, so write it off again.

**When a chief is disabled or loses that role,** their invitations that haven't been accepted are withdrawn. Those sent by a release that didn't yet record the sender stay, so look for "Invited" on People, and withdraw each or send it again. Anyone who has already accepted keeps their account.

## What's proved
"The lab" means a technician or the chief. A test is "waiting" until it's finished or canceled.

**Of every change that's saved,** including any kind that's added later, `stet prove` shows these. The server also checks them before it saves.
- While an early test is waiting, the tank has enough cubes for it and for all of that pour's required tests. Changes are saved one at a time, so that covers two engineers asking at once.
- A new pour has its mix's tests, and enough cubes for them. Only a write-off can leave its required tests short, and by no more than the cubes that it takes.
- Only the lab changes a pour's number of cubes, which stays from 1 to 60. The cubes that it keeps are as they were, any new ones are in the tank, and none of its tests changes.
- A cube that has a result is never taken away, put back in the tank or moved to another test. No test has more results than it takes cubes, and a canceled one gains none. No result is dated before its test's day, or after the day on which that date is saved.
- A cube that's written off in the words above stays so, with that reason, and is never taken away. The reason that the app writes counts as those words, whatever the load. Which reasons that are typed by hand count is only tested.
- An engineer never enters or changes a result, touches a cube, or registers or describes a pour. A result is in the name of whoever entered it or last corrected its load or its day, and a result that has changed is marked as corrected.
- A finished test is never canceled, and a canceled one never comes back. No test's day, cubes or target ever changes. A verdict can still change, if the lab corrects a load, a day or the cube size while the pour isn't signed.
- Only an engineer asks for an early test, in their own name, and they change nobody else's. A technician only cancels one by a write-off that leaves too few cubes for it, once the required tests and all the older early ones are counted.
- Only the chief changes a mix, the time zone or someone's name, adds or cancels a required test, or voids a pour. A void pour stays void, and has no results, no cubes in the tank and no tests in force.
- No pour is deleted. Each change to one adds a line to its history, with who made it and when, and no line is ever edited. It's the account that's recorded, and the chief can change the name on that.
- Only the chief signs or reopens a pour. Nothing about a signed pour changes, apart from its being reopened.
- A certificate is never removed, and never changes except to be withdrawn, once and for good. The numbers run from 1 with no gaps, so none is used twice.
- A signed pour has exactly one certificate in force, and any other pour has none. A pour that's void or has a test waiting is never signed.
- A certificate in force has its pour's description, mix, day of casting, cube size, tests, results and written-off cubes. That its names and each test's mean and status are right is only tested.
- A certificate only says "Passed" if some required test has a target, and no such test was missed, reached late, scattered or canceled. That's proved from the loads and their days.

**Of these requests,** it also shows when each is accepted, and what it saves. None changes another pour, and a signed pour refuses all but reopening.
- An early test is granted exactly when an engineer asks, its day is allowed and the pour has the spares. The chief's extra required test is added exactly when its day hasn't passed and the pour has the spares. Each is saved as it was asked for.
- A test is canceled exactly when the chief or its own engineer asks, it's still waiting, and it has gained no result since they looked. Only that test changes.
- The lab's load is accepted exactly when its cube is in the tank, its test is waiting, and the day of crushing is from the test's day to today. It's saved on that cube, and no other result changes.
- The lab's correction of a load or a day is accepted exactly when the result still has the one that they saw, and the new one differs. A new day also has to be from the test's day to today. Only that result changes.
- The lab's correction of the cube size changes no load. When it's accepted is only tested.
- The lab's write-off is accepted exactly when it names cubes that are in the tank, each once. It withdraws just those waiting early tests that no longer fit after the required tests and the older early ones.
- The lab's correction of the number of cubes is accepted exactly when the number is new, nobody has corrected it since they looked, the pour isn't void, and only spares would go, or cubes that are written off in other words than those above. The pour then has exactly that many cubes.
- The lab's new pour is accepted exactly when its mix exists, it has enough cubes, and it was cast today or up to 365 days ago. It's saved with that mix's tests, and that day, size and number of cubes.
- The chief's voiding is accepted exactly when the pour isn't void, has no result, and is still described as they saw it.
- The chief's signing is accepted exactly when the pour isn't void, no test is waiting, the pour hasn't changed since they looked, and there's a remark or the finding is "Passed". It writes off just the cubes that were in the tank, and adds one certificate, with that remark and the pour's finding.
- The chief's reopening is accepted exactly when the certificate that they name is the pour's one in force. It withdraws just that one, with their reason, and leaves the rest of the pour as it was.

**Of the arithmetic,** it shows these.
- A strength is its load over the cube's face, to the nearest 0.1 MPa.
- Given a test's strengths, its target is reached, on time or late, exactly when their mean meets it. Picking out those strengths is only tested, and so is the figure that's given as the mean.
- A required test is never "Target reached" if one of its cubes was crushed after its allowance, and only such a test is "Reached late".
- A finding is "Failed" exactly when a required test is "Below target". It's "Passed" exactly when some required test has a target, and each that has is "Target reached" and isn't marked as scattered. That no test is wrongly marked is only tested.
- The age that's sent for a pour's "days old" is the days since its casting, or 0 if that day is still to come.
- The write-off's warning starts from the right figure for each early test: the fewest cubes in the tank with which it isn't withdrawn.

**Where the proofs stop.**
- They stop at the server. What a screen, the preview, a printed certificate or the spreadsheet shows is only tested, including spares, cube numbers, standings and warnings. So is what a form sends: the cube, the day, and what its user saw when they looked.
- They go by the register. A cube that's lost or broken counts as in the tank until the lab enters that.
- They don't protect any other write-off. The lab can put the cube back, or take it away by lowering the number of cubes, and then no new certificate lists it as a loss.
- Working out today's date on site, and the days between two dates, is only tested.
- They trust Stet's store, and its word for the time, and for who is calling and in what role.
- They're about this build's changes. A new release checks the pours that it finds for the cover of the required tests, results that fit their tests, empty void pours, and certificates that have no gaps and pair with their pours, and doesn't start if one fails.

## What's only checked or tested
Two rules are checked on every change, and aren't proved: nothing changes a pour without a signed-in user, and whoever is recorded as sending an invitation that's waiting is still a chief who can sign in.

These are only tested: everything on the page, the lists and the spreadsheet, the history's wording, the site's date, the names and dates of a certificate's signing and withdrawal, what's saved for a mix, a description or a cube that's put back, and accounts, including who may invite people and give roles. So is the rule that only the chief sees an email address, by playing a scene with two different ones and comparing all that the others are sent. package.stet also limits which files may look up an account by its id, or list them.

src/model.tests compares the server with a plain model of a pour, over generated runs in which every role tries each step. src/invitations.tests does the same for the accounts and their links. src/typing.tests, src/broken_cubes.tests, src/open_dialogs.tests, src/recount_form.tests and src/decisions.tests change the site under someone who has begun a form. src/missed_keys.tests has generated typists enter loads without looking, on slow connections. Other tests have people acting at once, in about ten orders each, and stale screens, lost replies, crashes and generated requests. test/full_site.py runs the built server with 1,500 pours, one of which has 2,000 canceled tests, and signs them all. It also disables a chief who has 1,000 invitations waiting. The test of a certificate's print styles needs Chromium, so it only runs with `stet test --browser`.

## The code
- src/pour.stet has a pour and counts its spares. booking.stet and cubes.stet change one, and state.stet and pour_rules.stet hold every change to the rules.
- src/verdict.stet judges a finished test, for the screens and the spreadsheet alike.
- src/certificates.stet signs and reopens a pour. certificate.stet has what's saved, finding.stet works out the finding, and certificate_rules.stet judges both.
- src/access.stet says who may do what. No table is private, since everyone who is signed in may read the whole register.
- The other files in src/ are what the screens in site/src/ call, and share/ is used by both sides.
- The page uses Stet's data table, dialogs, menus, toasts and combobox. A test's results are tiles and not a data table, since there are only a few and nothing to sort. Stet has no chart part, so that's drawn by hand.

## Putting it online
Stet's pages are experimental.

For a hosting service, run `stet release --verify --target x86_64-linux-gnu` and then `stet deploy docker`, which adds a Dockerfile and out/backup. Ship everything in out/, and give it these settings. `stet doc DEPLOY BACKUPS` has the rest.
- HOST=0.0.0.0 serves other machines, and PORT is 8080 by default. HOSTS lists the names that people call it by, separated by commas, such as notes.example.com or a router's nas.lan or nas.fritz.box. The server refuses any other, apart from an address or a local name such as localhost.
- STET_BEHIND_PROXY=https says that a proxy in front of it handles TLS. With no proxy, as on a local network, set it to `none`. Passwords and cookies then travel unencrypted.
- DATA is the folder that it saves in, which has to be on a disk that lasts. After the first start, set DATA_THERE=1, so that it won't start empty if that disk is missing. Back it up with `out/backup --from FOLDER --to NEW_FOLDER`, and never with cp. A release from before a pour's number of cubes could be corrected refuses the data of this one, and so may one from before an invitation's sender was recorded, so going back to either takes a backup.
- ADMIN_EMAIL and ADMIN_PASSWORD add a lab chief. Use an address that's yours, since its mail can reset the password. If no chief can sign in, a new address adds another. Any chief can demote or disable the others.
- SMTP is the mail relay's HOST:PORT, and SMTP_LOGIN is user:password@HOST if it needs a login. MAIL_FROM is the sender's address, and SITE_URL is where a mail's links lead.
