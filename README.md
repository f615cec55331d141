# Meters Down the Block

A web app for an energy club. Households read their electric meters whenever they remember. The app spreads the use over the days, adds those into calendar months, and draws each home's line against the middle of a group of similar homes. That helps tell a cold month for everybody from a change at home. NOTES.md has the rules, and the open questions.

## Starting it

    ADMIN_EMAIL=you@example.com ADMIN_PASSWORD=a-long-password stet run --watch

That needs Node 22.15 or later. Open http://127.0.0.1:8081, sign in, and make a group under Club. Residents sign up with a mailed code, which `stet run` prints, and set up their homes. You then put each home in a group. Under People you can name more organizers and admins, and any admin can demote or disable another. With no settings, the server starts with no organizer.

## What's proved, and what's tested
Run `stet prove --thorough`, and then `stet test --thorough --scripts`.

**Proved of the arithmetic in share/, for any readings:**
- The days between two neighboring readings add up to exactly their difference, and no day gets more than one kWh above another. At a replacement, the difference is taken on the old meter, or else is unknown.
- A month's use is the sum of its days, and a home joins a month only if its readings cover every one of them. Which days belong to a month is only tested.
- A middle is a median of the homes that join its month, and there is one exactly when three or more do. Gathering a group's homes, and listing every month, are only tested.
- Given the two changes in percent, a verdict never blames a home that did no worse than its group, or praises one that did no better. Working out those changes is only tested.

**Proved of every change that the server can save:**
- Only a household changes its home's readings and details, or invites someone to it, and no outsider removes anyone from it.
- Nobody enters an existing household without an invitation to their address. Looking up that address is only tested.
- Only an organizer changes a group or puts a home in one, and neither a home nor a group is changed so that they don't fit. Finding the homes of a group that's being changed is only tested.
- A deleted home leaves no readings, residents or invitations in the store's tables.

**Checked on every save:** a home's readings are in order, with one for a date, none in the future, and no meter running backward. No home is left with nobody in it.

**Who sees readings:** the compiler checks that only three functions can open them. One is proved to open only the caller's own home's. The others check a save and work out a group's middles. That no reply gives a reading to a neighbor, an organizer or a visitor is only tested, by playing a scene twice with different readings. Whoever runs the server can read its files.

**Only tested:** the screens and their figures, the refusals' wording, pasting and downloading, reminders, accounts, and what happens with stale screens, races, lost replies and restarts.

## Finding your way
- share/ has the arithmetic, which both sides use. Read logbook, daily_use, monthly_use, comparison and verdict, in that order.
- src/ is the server. state.stet and rules.stet have the data and its rules, and access.stet says who may see what. The tests that open the page are here too.
- site/src/ is the page, which starts in app.stet.

The page uses Stet's look, data tables, dialogs, menus, toasts, tooltips and icons. Stet has no part for charts, so the line chart and the calendar are drawn here. The chart's span is a segmented control and not tabs, since it changes one picture and has no panels. Old readings are pasted and not sent by uploads, since no file is kept and a refused line can be mended in place.

## Putting it online
Stet's pages are experimental, and `stet doc KNOWN.pages` lists their known bugs.

For a hosting service, run `stet release --verify --target x86_64-linux-gnu` and then `stet deploy docker`, which adds a Dockerfile and out/backup. Ship everything in out/, and give it these settings. `stet doc DEPLOY BACKUPS` has the rest.
- HOST=0.0.0.0 serves other machines, and PORT is 8080 by default. HOSTS lists the names that people call it by, separated by commas, such as notes.example.com or a router's nas.lan or nas.fritz.box. The server refuses any other, apart from an address or a local name such as localhost.
- STET_BEHIND_PROXY=https says that a proxy in front of it handles TLS. With no proxy, as on a local network, set it to `none`. Passwords and cookies then travel unencrypted.
- DATA is the folder that it saves in, which has to be on a disk that lasts. After the first start, set DATA_THERE=1, so that it won't start empty if that disk is missing. Back it up with `out/backup --from FOLDER --to NEW_FOLDER`, and never with cp.
- ADMIN_EMAIL and ADMIN_PASSWORD add an admin. Use an address that's yours, since its mail can reset the password. If no admin can sign in, a new address adds another.
- SMTP is the mail relay's HOST:PORT, and SMTP_LOGIN is user:password@HOST if it needs a login. MAIL_FROM is the sender's address, and SITE_URL is where a mail's links lead.
