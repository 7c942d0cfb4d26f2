# Curing Tank

A viaduct site's register of concrete test cubes. The lab chief sets each mix's required tests. Technicians register pours, see what to crush today and enter the loads. Site engineers see each pour's spares, and ask for early tests, which are granted at once if the required tests can do without those cubes. NOTES.md says who may do what, and has the rules.

    ADMIN_EMAIL=you@example.com ADMIN_PASSWORD=a-long-password stet run --watch

Open http://127.0.0.1:8081 and sign in with those, as the lab chief. Set the site's time zone, add a mix, and invite the others. With no mail settings, their links are printed in the terminal. That command and `stet test` need Node 22.15 or later.

## What's proved
`stet prove` shows these for every mutation, and the server also checks them before it saves a change:
- While an early test is waiting, the tank has enough cubes for it and for all of that pour's required tests. Changes are saved one at a time, so that covers two engineers asking at once.
- A crushed cube stays crushed, for the same test and at the same age.
- An engineer never enters or changes a result, or touches a cube.
- Only the chief changes a mix, or adds or cancels a pour's required test. A new pour starts with the tests of the mix that it names.
- An early test is in the name of whoever asked for it, and an engineer changes nobody else's.
- No pour is deleted, each change to one adds a line to its history, and no line is ever edited.

These are proved of the functions that decide them, and the dates and loads that those are given are only tested:
- An early test is granted exactly when its day is allowed and the pour has the spares.
- A load is accepted exactly when its cube is in the tank, and its test is still waiting and was due by the day of crushing, which isn't in the future.
- A strength is its load over the cube's face, to the nearest 0.1 MPa, and a target is reached exactly when the mean of those strengths meets it.

The proofs trust Stet's store, and its word for who is calling and in what role.

## What's only tested
Everything on the page, the lists and the spreadsheet, the history's wording, the site's date, which early test a loss withdraws, and accounts. That a test's count of crushed cubes matches its results isn't proved, but is checked on every change. The tests include people acting at once, stale screens, lost replies, crashes and generated requests. test/full_site.py runs the built server with 1,500 pours.

## The code
- src/pour.stet has a pour and counts its spares. booking.stet and cubes.stet change one, and state.stet and pour_rules.stet hold every change to the rules.
- src/access.stet says who may do what. No table is private, since everyone who is signed in may read the whole register.
- The other files in src/ are what the screens in site/src/ call, and share/ is used by both sides.
- The page uses Stet's data table, dialogs, menus, toasts and combobox. A test's results are tiles and not a data table, since there are only a few and nothing to sort. Stet has no chart part, so that's drawn by hand.

## Putting it online
Stet's pages are experimental.

For a hosting service, run `stet release --verify --target x86_64-linux-gnu` and then `stet deploy docker`, which adds a Dockerfile and out/backup. Ship everything in out/, and give it these settings. `stet doc DEPLOY BACKUPS` has the rest.
- HOST=0.0.0.0 serves other machines, and PORT is 8080 by default. HOSTS lists the names that people call it by, separated by commas, such as notes.example.com or a router's nas.lan or nas.fritz.box. The server refuses any other, apart from an address or a local name such as localhost.
- STET_BEHIND_PROXY=https says that a proxy in front of it handles TLS. With no proxy, as on a local network, set it to `none`. Passwords and cookies then travel unencrypted.
- DATA is the folder that it saves in, which has to be on a disk that lasts. After the first start, set DATA_THERE=1, so that it won't start empty if that disk is missing. Back it up with `out/backup --from FOLDER --to NEW_FOLDER`, and never with cp.
- ADMIN_EMAIL and ADMIN_PASSWORD add a lab chief. Use an address that's yours, since its mail can reset the password. If no chief can sign in, a new address adds another. Any chief can demote or disable the others.
- SMTP is the mail relay's HOST:PORT, and SMTP_LOGIN is user:password@HOST if it needs a login. MAIL_FROM is the sender's address, and SITE_URL is where a mail's links lead.
