# Meters Down the Block

A web app for an energy club. Households read their electric meters whenever they remember. The app spreads the use over the days, adds those into calendar months, and draws each home's line against the middle of a group of similar homes. That helps tell a cold month for everybody from a change at home. A household can also note a project, such as insulating the attic, and see whether it saved anything against the neighbors' trend. On the Readings screen, it can check a bill's two dates against its readings and its group. NOTES.md has the rules, and the open questions.

## Starting it

    ADMIN_EMAIL=you@example.com ADMIN_PASSWORD=a-long-password stet run --watch

That needs Node 22.15 or later. Open http://127.0.0.1:8081, sign in, and make a group under Club. Residents sign up with a mailed code, which `stet run` prints, and set up their homes. You then put each home in a group. Under People you can name more organizers and admins, and any admin can demote or disable another. With no settings, the server starts with no organizer.

## What to know before you use it
- **A verdict is still an estimate.** It takes readings at most 45 days apart, all through its month and the one before. But the use between two readings is spread evenly, so a cold week near the turn of a month can be counted partly in the wrong one. Readings near the first make for the truest verdicts.
- **A project's result is an estimate,** and rough until about six months count. It supposes that without the project, the home's use would have moved from a year before as its neighbors' did. So anything else that changed at home is in it too, as is the even spreading between readings up to 100 days apart. It covers at most the project's first twelve months, and results can't be added together.
- **A bill's middle is an estimate, and waits for its months to end.** It spreads each month's middle evenly over that month's days, so a cold week counts as much inside the bill's dates as outside them. There's none until three homes cover the whole of each month that the bill has a day in. A figure for just those days would give away a neighbor's readings.
- **A home's monthly totals aren't secret.** An organizer, or a neighbor who enters false readings, could work them out. A middle is often one home's exact total, and an organizer can tell whose by moving homes in and out of a group. A trend is likewise often one neighbor's exact change.
- **Nobody else can remove a household's first resident.** If they've gone, the way out is to download the readings, leave the household, set up a new home and paste them into that. Projects have to be typed in again. The old home keeps its readings, and would count as a neighbor, so ask an organizer to take it out of its group when they put the new one in.

## What's proved, and what's tested
Run `stet prove --thorough`, and then `stet test --thorough --scripts`. The scenes of a stray click, the chart's marks and a phone's screen need Chromium.

**Proved of the arithmetic in share/, for any readings:**
- The days between two neighboring readings add up to exactly their difference, and no day gets more than one kWh above another. At a replacement, the difference is taken on the old meter, or else is unknown.
- A month's days are the calendar's, so each day is in exactly one month, and a month's use is the sum of its days.
- A home joins a month exactly when its readings cover every day of it, and the month didn't begin before its "like this since" date.
- A middle is the median of the homes that join its month, and there is one exactly when three or more do. Just those months are listed, once each and oldest first, so the list is the same whether none, one or two homes join a month.
- A home's change is that of its daily use from the month before, to the nearest percent. It has one exactly when it joins both months, used something in the first, and every day of both lies between neighboring readings at most 45 days apart. The group's change is the median of those, and there is one exactly when three or more homes have one.
- Each pair of changes gets the verdict that NOTES.md describes. That never blames a home whose change is no higher than its group's, or praises one whose change is no lower. Those changes come from the evenly spread days, which is why a verdict is an estimate.

**Proved of a project's arithmetic in share/, for any readings:**
- Its months are just those that begin on or after its date, and whose same month a year before ended before it. Each that has ended is listed once. That a month still under way isn't listed is only tested.
- A home is measured in a month exactly when NOTES.md says, and otherwise gets the first reason that applies.
- A trend is the median of the neighbors' changes, each to the nearest percent, and there is one exactly when three or more of them can be measured.
- A month counts exactly when the home is measured and there's a trend. It then sets a whole month after the project against the same whole month before it, and its expected use is the earlier total moved by the trend, to the nearest kWh.
- A result's sums are exactly those of the rows that count, and it has them exactly when three or more do. It's "No clear difference" exactly when they're within 5%, and is never "Saved" unless less was used, or "Used more" if it was. Its percent is the nearest.
- The other projects that it includes are just those that NOTES.md describes.
- That the trends for a project's months reach its rows, and its rows its result on the screen, is only tested.

**Proved of a bill's arithmetic in share/, for any readings:**
- Two dates are accepted exactly when both are from 2000 on, and the second is 1 to 366 days after the first.
- A home's use is the sum of those days, and the days that it's said to miss are just those that its readings don't cover.
- Two periods that meet add up to exactly the whole, which has a total exactly when both do.
- From one reading's date to the next, the use is exactly the difference between them, and is unknown if that is.
- The middle is the sum of the period's days, with each month's middle spread evenly. There is one exactly when every day's month has a middle, so never unless three homes join the whole of each month. For a calendar month, it's exactly that month's.
- That those figures reach the screen is only tested, as are the kWh a day, the difference from the middle, and which fault of the dates is named. The page works them out from the home's own readings and the group's monthly middles, so a bill has no query of its own.

**Proved of every change that the server can save:**
- Only a household changes its home's readings, details and projects, or invites someone to it.
- No "like this since" date is entered, or changed, to one that hasn't come. That a saved one doesn't block other changes is only tested.
- No project is given a date that hasn't come.
- A home's count of readings never drops by more than one at a time, unless the home is deleted.
- Nobody is removed from a household but by themselves or an earlier housemate, and a newcomer always counts as the latest.
- Nobody enters an existing household without an invitation to their address, and only they or the household can end that invitation. Looking up that address is only tested.
- Only an organizer changes a group, puts a home in one, or takes out a home that still fits. Neither a home nor a group is changed so that they don't fit.
- A deleted home leaves no readings, projects, residents or invitations in the store's tables.

**Proved of adding, pasting, correcting and deleting readings.** A fifth way to change them would need its own claims.
- Each saves just what was asked for, and leaves the home's other readings, other homes and the app's other tables as they were. Of pasted rows that differ only in their notes, the first is saved.
- A correction never moves a reading past a replacement. Unless it ticks or unticks one, every reading stays on the meter that it was on.
- A replacement is never moved past another reading. If two of the other readings were on different meters, they still are after a deletion or a correction, unless that unticks the replacement.
- A household's ordinary next reading is accepted if its date has come and its number isn't lower. That other fair changes are accepted is only tested, against a plain model of the rules.

**Proved of adding, correcting and deleting projects:**
- Each changes only that project, and leaves other homes and the app's other tables as they were. That a correction saves what was typed, and that no id is used twice, is only tested.
- A household's new project is accepted exactly when its date has come and the home has fewer than 50.

**Proved of who sees readings and projects:**
- Only three functions can open them, which the compiler checks. One gives the caller their own home's, and one checks a save. The third works out a group's middles from just its homes, each with its own readings and date, and only for its households and the organizers. It works out trends from the same homes, less the caller's.
- For anyone who doesn't live in a home, its readings make no difference to a query's reply or refusal, unless that shows the middles of the home's group, or is a neighbor's overview with its trends, and those have changed. The middles depend only on which months each home joins, its totals for them, and whether it passes the rule of 45 days. A trend depends only on the same totals, and which of those months pass the rule of 100 days.
- A home's own readings make no difference to the trends that it's sent.
- For anyone who doesn't live in a home, its projects make no difference to a query's reply or refusal.
- That covers the queries listed in src/privacy.stet, which are all but the list of accounts, a person's invitations and the two that give their role. It trusts sign-in to say who is calling, and says nothing of timing or panics.

The other queries, and the mutations' replies, are only tested for leaks, by playing a scene twice with different readings. A correction, a deletion and a paste are each hidden from a removed housemate, someone with an open invitation, a neighbor and an organizer. An added reading is hidden from a neighbor, an organizer and a visitor. In a group of two, the months that one home covers are hidden from the other and from an organizer, and so is whether one or two neighbors can be measured. An added project is hidden from a removed housemate, a neighbor and an organizer. The scenes of an added reading leave out deleting a group, withdrawing an account and resetting a password, none of which can open readings. Whoever runs the server can read its files.

**Checked on every save:** a home's readings are in order, with one for a date, no new one in the future, and no meter running backward. A project's name has 1 to 60 characters, and a home has at most 50 projects. No home is left with nobody in it, and only an organizer sets someone else's name.

**Only tested:** the screens and their figures, including that each month's totals and changes reach its verdict and its place on the chart, and which reason is given for a month with no verdict. So are the hour at which a date comes, the refusals' wording, reading and writing spreadsheets, the limit on invitations and when they end, groups' names, reminders, accounts, and what happens with stale screens, races, lost replies and restarts.

The proofs take the word of Stet's libraries, such as its store, and are about calls that return.

## Finding your way
- share/ has the arithmetic, which both sides use. Read logbook, daily_use, monthly_use, long_gaps, comparison and verdict, in that order, and then project, trend, savings and bill.
- src/ is the server. state.stet and rules.stet have the data and its rules, and access.stet says who may see what. privacy.stet and two_meters.stet are only proofs. The tests that open the page are here too.
- site/src/ is the page, which starts in app.stet.

The page uses Stet's look, data tables, dialogs, menus, toasts, tooltips and icons. Its forms are in an AlertDialog, since a click beside a plain Dialog would throw away their typing. Stet has no part for charts, so the line chart and the calendar are drawn here. The chart's span is a segmented control and not tabs, since it changes one picture and has no panels. Projects are cards and not a data table, since each is a few sentences. Old readings are pasted and not sent by uploads, since no file is kept and a refused line can be mended in place.

## Putting it online
Stet's pages are experimental, and `stet doc KNOWN.pages` lists their known bugs.

For a hosting service, run `stet release --verify --target x86_64-linux-gnu` and then `stet deploy docker`, which adds a Dockerfile and out/backup. Ship everything in out/, and give it these settings. `stet doc DEPLOY BACKUPS` has the rest.
- HOST=0.0.0.0 serves other machines, and PORT is 8080 by default. HOSTS lists the names that people call it by, separated by commas, such as notes.example.com or a router's nas.lan or nas.fritz.box. The server refuses any other, apart from an address or a local name such as localhost.
- STET_BEHIND_PROXY=https says that a proxy in front of it handles TLS. With no proxy, as on a local network, set it to `none`. Passwords and cookies then travel unencrypted.
- DATA is the folder that it saves in, which has to be on a disk that lasts. After the first start, set DATA_THERE=1, so that it won't start empty if that disk is missing. Back it up with `out/backup --from FOLDER --to NEW_FOLDER`, and never with cp.
- ADMIN_EMAIL and ADMIN_PASSWORD add an admin. Use an address that's yours, since its mail can reset the password. If no admin can sign in, a new address adds another.
- SMTP is the mail relay's HOST:PORT, and SMTP_LOGIN is user:password@HOST if it needs a login. MAIL_FROM is the sender's address, and SITE_URL is where a mail's links lead.
