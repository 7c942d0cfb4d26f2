# Curing Tank

Curing Tank is a viaduct site's register of concrete test cubes. Each pour of concrete comes with a few cubes, which cure in water and are later crushed to measure their strength. The app lets engineers have extra early tests, but only from the cubes that the required tests can do without.

Three kinds of people sign in to it.
- **The lab chief** sets the tests that each mix requires, invites the others, and signs a certificate for each finished pour.
- **Technicians** register pours, see which cubes to crush today, and enter the loads. The chief can do all of that too, and "the lab" means either of them.
- **Site engineers** see each pour's spare cubes and ask for early tests, which are granted or refused at once.

NOTES.md has the rules in full, with a table of who may do what.

## Try it
You need Stet, and Node 22.15 or later. Run this in the project's folder.

    ADMIN_EMAIL=you@example.com ADMIN_PASSWORD=a-long-password \
      SMTP=log SITE_URL=http://127.0.0.1:8081 stet run --watch

Open http://127.0.0.1:8081, and sign in with that address and password. You're the lab chief of an empty site. It counts days in UTC until you set its time zone, under **Site**.

1. **Add a mix.** Choose **Mixes** and then **Add a mix**, and name it "C40/50 deck". Remove the 7-day test with its ×, give the 28-day test a target of 50, and press **Save mix**. Each pour of it now needs 3 cubes.
2. **Register a pour.** Choose **Today** and then **Register a pour**. Enter "Pier 4" as the part and 6 as the cubes made, and press **Register the pour**. It becomes P-001, with 3 spares.
3. **Invite an engineer.** Under **People**, invite Ann, at ann@example.com, as a site engineer. With `SMTP=log`, her link is printed in the terminal and isn't mailed. Open it in a private window, choose a password, and sign in there as Ann.
4. **Have an early test granted.** As Ann, press **Ask for an early test** on P-001. Change the cubes to 2, and press **Ask**. It's granted, which leaves 1 spare.
5. **Have one refused.** Ask for 2 cubes again. Ann is told "This pour has only 1 spare cube now. The rest are held for other tests."
6. **Enter results.** None of P-001's tests is due yet. So as the chief, register "Pier 3" with 3 cubes, and set its day of casting to 28 days ago. On its page, type the loads 1130, 1150 and 1200, and press Enter after each. The test says "Target reached", with a mean of 51.5 MPa.
7. **Issue a certificate.** Press **Sign off**, read the preview, and press **Sign the certificate**. That locks the pour and opens certificate C-001, whose finding is "Passed". You can print it for the client.

## What's proved
`stet prove` shows that these hold for every change that the server saves, including any kind that's added later. The server also checks them before it saves. A test is "waiting" until it's finished or canceled.
- **Early tests never take the required tests' cubes.** While an early test is waiting, the tank has enough for it and for all of that pour's required tests. Changes are saved one at a time, so that covers two engineers who ask at once. Only a write-off can leave the required tests short.
- **Each cube is crushed once.** A cube that has a result, or is written off as crushed, is never taken away, put back or moved to another test.
- **People keep to their jobs.** An engineer never enters or changes a result, and only asks for or cancels their own early tests. Only the chief changes a mix, adds or cancels a required test, or voids, signs or reopens a pour.
- **The record is kept.** No pour is deleted, and each change to one adds a line to its history, which is never edited. A result is in the name of whoever entered it or last corrected its load or day, and is marked if it has been corrected.
- **A certificate stays true.** It has its pour's tests and results, and the pour can't change unless the certificate is withdrawn. It only says "Passed" if some required test has a target, and no such test was missed, reached late, scattered or canceled.

It also proves two things about the code that makes those changes.
- **Requests are accepted just when the rules allow, and change only their own pour.** For example, an early test is granted exactly when an engineer asks for an allowed day, and the pour is unsigned and has the spares. The other requests that are covered are registering, voiding, signing and reopening a pour; adding and canceling a test; entering a result; correcting a load, a day or the number of cubes; and a write-off.
- **The arithmetic is right.** A strength is its load over the cube's face, to the nearest 0.1 MPa, and a test's strengths reach a target exactly when their mean meets it. A pour's age is never sent as negative.

The proofs trust Stet's store, and its word for the time and for who is calling. A new release checks some of these rules on the data that it finds, and doesn't start if one is broken.

## What's only tested
The proofs stop at the server, and don't cover all of that.
- Everything on the page is only tested. That includes what a screen or a printed certificate shows, and which cube and day a form sends.
- So are the lists, the search, the spreadsheet, the history's wording, and working out the site's date.
- So are picking out a test's strengths, the figure that's given as their mean, the mark for scatter, and the names on a certificate.
- So are mixes, descriptions, and when a cube can be put back or its size corrected. So is which typed reasons count as a write-off of a crushed cube.
- So are the accounts, including who may invite people, and that only the chief sees an email address.

Two more rules aren't proved, but are checked on every change. Only someone who is signed in changes a pour, and whoever sent an invitation that's waiting is still a chief who can sign in.

`stet test` runs the real page against the real server, with people acting at once, stale screens, lost replies and crashes. It also compares the server with plain models of a pour and of the accounts, and follows the example above. `--scripts` adds a built server with 1,500 pours, and `--browser` adds a check of the printed certificate, in Chromium.

## Known limits
**Entering loads**
- A load that's refused or can't be sent stays in its field, ready to send again, and more typing is added to it. So 40 and then 38 can be saved as 4038 kN.
- A load is dated on the day that it's saved, unless another is entered. One that's held up past midnight can make a test "Reached late", until its day is corrected.
- A load that's saved under the wrong cube or test stays there. Nor can a pour's mix or day of casting be mended once it has a result.

**Broken and lost cubes**
- A lost or broken cube counts as in the tank until the lab writes it off.
- If a test is canceled after its cube is crushed, the app only knows that from a load that has been typed. It only tells whoever typed it, in that browser.
- If a colleague finishes a test with another cube, the load that was being typed is only shown on its own screen, with its cube but not its pour. The lab has to write that cube off by hand.
- A write-off is only final if its reason is in the app's words, "Crushed at 800.0 kN for a canceled test", with any load. After any other, even "Crushed by mistake", the lab can put the cube back. It can also take the last cubes away by lowering their number, and then only the history shows the loss, and a new certificate doesn't.

**Verdicts and records**
- A verdict compares a mean with a target. It isn't a conformity assessment to EN 206 or any other code.
- A test that's canceled after a poor first result has no verdict, so its pour is never "Below target" for it. If that test had no target, the pour can still pass on another, with no remark.
- Nothing records a change of name, role, mix or time zone. A pour's results and history show each person's present name.

**Screens and size**
- On a pour that has just been voided, the write-off and "Require another test" dialogs are refused without a word of the voiding.
- A search matches parts of words, so "pier 4" finds every pier whose mix is "C40/50 deck". The register sorts "Pier 10" before "Pier 2".
- There's no limit on early tests, and a canceled one stays in its pour. Thousands of them slow that pour down, and a script that adds them quickly can take gigabytes of disk.

**Data from earlier releases**
- A crushed cube that an earlier release let back into the tank is still there, so write it off again.
- An invitation from before senders were recorded isn't withdrawn when its chief goes. Look for "Invited" under People, and withdraw each or send it again.

## The code
- src/ is the server. pour.stet has a pour and counts its spares. booking.stet changes its tests, cubes.stet its cubes one by one, and whole_pour.stet all of them at once.
- src/state.stet holds every change to the rules in pour_rules.stet and certificate_rules.stet.
- src/verdict.stet judges a test, and finding.stet a pour. certificates.stet signs and reopens a pour, and certificate.stet has what that saves.
- src/access.stet says who may do what. No table is private, since everyone who is signed in may read the whole register.
- The rest of src/ is mostly what the page calls. The tests are there too, and src/helpers/ has what they share.
- share/ is used by both sides. Its shown_pour.stet is a pour as the page gets it, which src/shown.stet fills in.
- site/src/ is the page. It uses Stet's data table, dialogs, menus, toasts and combobox. A test's results are tiles and not a data table, since there are only a few and nothing to sort. Stet has no chart part, so that's drawn by hand.

## Putting it online
Stet's pages are experimental. Nobody has yet tried the Dockerfile or out/backup with this app.

For a hosting service, run `stet release --verify --target x86_64-linux-gnu` and then `stet deploy docker`, which adds a Dockerfile and out/backup. Ship everything in out/, and give it these settings. `stet doc DEPLOY BACKUPS` has the rest.
- HOST=0.0.0.0 serves other machines, and PORT is 8080 by default. HOSTS lists the names that people call it by, separated by commas, such as notes.example.com or a router's nas.lan or nas.fritz.box. The server refuses any other, apart from an address or a local name such as localhost.
- STET_BEHIND_PROXY=https says that a proxy in front of it handles TLS. With no proxy, as on a local network, set it to `none`. Passwords and cookies then travel unencrypted.
- DATA is the folder that it saves in, which has to be on a disk that lasts. After the first start, set DATA_THERE=1, so that it won't start empty if that disk is missing. Back it up with `out/backup --from FOLDER --to NEW_FOLDER`, and never with cp. A release from before a pour's number of cubes could be corrected refuses the data of this one, and so may one from before an invitation's sender was recorded, so going back to either takes a backup.
- ADMIN_EMAIL and ADMIN_PASSWORD add a lab chief. Use an address that's yours, since its mail can reset the password. If no chief can sign in, a new address adds another. Any chief can demote or disable the others.
- SMTP is the mail relay's HOST:PORT, and SMTP_LOGIN is user:password@HOST if it needs a login. MAIL_FROM is the sender's address, and SITE_URL is where a mail's links lead.
