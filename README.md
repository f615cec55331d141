# Meters Down the Block

A web app for an energy club. Households read their electric meters whenever they remember. The app spreads the use over the days, adds those into calendar months, and draws each home's line against the middle of a group of similar homes. That helps tell a cold month for everybody from a change at home. A household can also note a project, such as insulating the attic, and see whether it saved anything against the neighbors' trend. On the Readings screen, it can check a bill's two dates against its readings and its group. NOTES.md has the rules.

## Starting it

    ADMIN_EMAIL=you@example.com ADMIN_PASSWORD=a-long-password stet run --watch

That needs Node 22.15 or later. Open http://127.0.0.1:8081, sign in, and make a group under Club. Residents sign up with a mailed code, which `stet run` prints, and set up their homes. You then put each home in a group. Under People you can name more organizers and admins, and any admin can demote or disable another. With no settings, the server starts with no organizer.

## What to know before you use it
- **A verdict is still an estimate.** It takes readings at most 45 days apart, all through its month and the one before. But the use between two readings is spread evenly, so a cold week near the turn of a month can be counted partly in the wrong one. Readings near the first make for the truest verdicts.
- **A project's result is an estimate,** and rough until about six months count. It supposes that without the project, the home's use would have moved from a year before as its neighbors' did. So anything else that changed at home is in it too, as is the even spreading between readings up to 100 days apart. It covers at most the project's first twelve months, and results can't be added together.
- **A bill's middle is an estimate, and waits for its months to end.** It spreads each month's middle evenly over that month's days, so a cold week counts as much inside the bill's dates as outside them. There's none until three homes cover the whole of each month that the bill has a day in. A figure for just those days would give away a neighbor's readings.
- **A bill's difference can understate a rise at home.** So that a cold week for everybody blames nobody, it sets the middle against your own monthly totals, evened out in the same way, and not against your use. A rise of your own within the bill's dates is therefore partly evened away, and one just outside them is partly counted. It takes readings that cover the whole of each of the bill's months.
- **Pasted rows with no headings go by position:** the date, the number, a note and the old meter's last number. Headings other than the download's are refused, but with none, nothing can tell that a column holds something else, such as a bill's previous reading.
- **A home's monthly totals aren't secret.** An organizer, or a neighbor who enters false readings, could work them out. A middle is often one home's exact total, and an organizer can tell whose by moving homes in and out of a group. A trend is likewise often one neighbor's exact change.
- **When you disable an organizer or an admin, check People for accounts that they invited.** Those links go on working, so withdraw or disable any that you don't trust.
- **Nobody else can remove a household's first resident.** If they've gone, the way out is to download the readings, leave the household, set up a new home and paste them into that. Projects have to be typed in again. The old home keeps its readings, and would count as a neighbor, so ask an organizer to take it out of its group when they put the new one in.

## What's proved, and what's tested
Run `stet prove --thorough`, and then `stet test --thorough --scripts`. The scenes of a stray click, the chart's marks and a phone's screen need Chromium.

The proofs are about the arithmetic and the server. That the right figures reach each screen, from months to verdicts and from trends to results, is only tested. The arithmetic is proved to follow its rules, but it starts from evenly spread days, so a verdict, a project's result and a bill's middle or difference can each be far from what really happened. REVIEWS.md has examples.

**Proved of days, months and verdicts, for any readings:**
- The days between two neighboring readings add up to exactly their difference, and no day gets more than one kWh above another. At a replacement, the difference is taken on the old meter, or else is unknown.
- Each day is in exactly one calendar month, and a month's use is the sum of its days.
- A home joins a month exactly when its readings cover every day of it, and the month didn't begin before its "like this since" date.
- A month has a middle exactly when three or more homes join it, and that's their median. Only those months are listed, once each and oldest first, so the list is the same whether none, one or two homes join any other month.
- A home's change is how far its daily use moved from the month before, to the nearest percent. It has one exactly when it joins both months, used something in the first, and was read at most 45 days apart all through both.
- A group has a change exactly when three or more of its homes do, and that's their median.
- A home's change and its group's get the verdict that NOTES.md describes. It's never "Higher at home" unless the home's change is the higher, or "Lower at home" unless it's the lower.

**Proved of a project's result, for any readings:**
- Its months are those that begin on or after its date, and whose same month a year before ended before that date. Each that has ended is listed once. That a month still under way isn't listed is only tested.
- A home is measured in a month exactly when its readings cover that month and the same one a year before, are at most 100 days apart all through both, and show some use in the earlier one. Otherwise it gets the first reason that applies.
- A month has a trend exactly when three or more neighbors can be measured, leaving out months before their "like this since" dates. It's the median of their changes from a year before, each to the nearest percent.
- A month counts exactly when the home is measured and there's a trend. Its expected use is its total of a year before, moved by the trend, to the nearest kWh.
- A result has sums exactly when three or more months count, and they're the sums of just those months.
- It's "No clear difference" exactly when the use is within 5% of what was expected. Otherwise it's "Saved" if less was used, and "Used more" if not. Its percent is the nearest.
- The other projects that it includes are just those that NOTES.md describes.

**Proved of a bill, for any readings:**
- Two dates are accepted exactly when both are from 2000 on, and the second is 1 to 366 days after the first.
- A home's use is the sum of those days, and the days that it's said to miss are just those that its readings don't cover.
- Two periods that meet add up to exactly the whole, which has a total exactly when both do.
- From one reading's date to the next, the use is exactly the difference between them, and is unknown if that is.
- There's a middle exactly when each month that the bill has a day in has one, which takes three homes. Otherwise the earliest month with none is the one that's named. For a calendar month, it's exactly that month's.
- For other dates, it's the sum of the bill's days, with each month's middle spread evenly. That isn't the median of what the homes used on those days.
- The home's figure that's set against the middle comes from its own monthly totals in just the same way. It has one exactly when its readings cover all of those months, and otherwise the earliest that they don't is the one that's named. For a calendar month, it's exactly that month's total.
- If a home's totals for a bill's months equal the middles, its figure equals the bill's middle. Taking one from the other on the screen, and leaving that out before a "like this since" date, is only tested.

**Proved of every change that the server can save:**
- Only a household changes its home's readings, details and projects, or invites someone to it.
- No project or "like this since" is given a date that hasn't begun anywhere in the world.
- A home's count of readings never drops by more than one at a time, unless the home is deleted.
- Nobody is removed from a household but by themselves or an earlier housemate, and a newcomer always counts as the latest.
- Nobody enters an existing household without an invitation to their address, and only they or the household can end that invitation. Looking up that address is only tested.
- Nobody enters a household on an invitation whose sender is disabled. That it's hidden from its guest, is marked "On hold" and works again later is only tested.
- Only an organizer changes a group, puts a home in one, or takes out a home that still fits. No home is ever in a group that doesn't take its type and its heating.
- A deleted home leaves no readings, projects, residents or invitations in the app. They can stay for a while in the server's files, and in any backup.

**Proved of adding, pasting, correcting and deleting readings:**
- Each saves just the readings that the server was sent, and changes nothing else in the app. Of pasted rows that differ only in their notes, the first is saved. Turning typed or pasted text into those readings is only tested.
- A correction never moves a reading past a replacement, or a replacement past another reading. Unless it ticks or unticks a replacement, every reading stays on the meter that it was on.
- Deleting or correcting one reading never puts two others on the same meter if they weren't, unless it unticks their replacement.
- A household's ordinary next reading is accepted if its date has come and its number isn't lower. That other fair changes are accepted is only tested.

**Proved of adding, correcting and deleting projects:**
- Each changes that project, and nothing else in the app. That a correction saves what was typed, and that no two of a home's projects get the same id, is only tested.
- A household's new project is accepted exactly when its date has come and the home has fewer than 50.

**Proved of who sees readings and projects:**
- Readings are opened only for their own household, to check a save, and to work out a group's middles and trends. Those come from just that group's homes. Only its households and the organizers get its middles.
- When someone who doesn't live in a home asks the server for something, the home's readings affect the answer only through its group's middles and its neighbors' trends. Its projects don't affect it at all.
- Middles and trends depend only on which months each home joins, its totals for them, and whether it passes the rules of 45 and 100 days. But if a home is seldom read, its totals can show the date of a reading, and the use between two.
- A home's own readings make no difference to the trends that it's sent.

The proof about answers covers the queries that are listed in src/privacy.stet, and for invitations on hold, all but the line that fetches the data. That leaves out the list of accounts, a person's invitations, their role, and the reply to any change. Those are only tested for leaks, by playing a scene twice with different readings or projects, and checking that outsiders are sent the same. Not every such scene tries every call, or every kind of outsider. None of this covers how long an answer takes, or a crash. It trusts sign-in to say who is calling, and whoever runs the server can read its files.

**Checked on every save:** a home's readings are in order, with one for a date, no new one in the future, and no meter running backward. A project's name has 1 to 60 characters, and a home has at most 50 projects. No home is left with nobody in it, and only an organizer sets someone else's name.

**Only tested:** the screens, including the charts, the kWh a day, the difference from a middle, the warning of a mistyped number, and which reason is given for a missing verdict or a bill's bad dates. So are the hour at which a date comes, that a saved date doesn't block other changes if the clock is set back, the refusals' wording, reading and writing spreadsheets, the limit on invitations and when they end, groups' names, reminders, accounts, and what happens with stale screens, races, lost replies and restarts.

The proofs take the word of Stet's libraries, such as its store, and say nothing of a call that crashes or never ends.

## Finding your way
- share/ has the arithmetic, which both sides use. Read logbook, daily_use, monthly_use, long_gaps, comparison and verdict, in that order, and then project, trend, savings and bill.
- src/ is the server. state.stet and rules.stet have the data and its rules, and access.stet says who may see what. privacy.stet and two_meters.stet are only proofs. The tests that open the page are here too.
- site/src/ is the page, which starts in app.stet.

The page uses Stet's look, data tables, dialogs, menus, toasts, tooltips and icons. Its forms are in an AlertDialog, since a click beside a plain Dialog would throw away their typing. Stet has no part for charts, so the line chart and the calendar are drawn here. The chart's span is a segmented control and not tabs, since it changes one picture and has no panels. Projects are cards and not a data table, since each is a few sentences. Old readings are pasted and not sent by uploads, since no file is kept and a refused line can be mended in place.

## Putting it online
Stet's pages are experimental, and `stet doc KNOWN.pages` lists their known bugs.

For a hosting service, run `stet release --verify --target x86_64-linux-gnu` and then `stet deploy docker`, which adds a Dockerfile and out/backup. Ship everything in out/, and give it these settings. `stet doc DEPLOY BACKUPS` has the rest.
- HOST=0.0.0.0 serves other machines, and PORT is 8080 by default. HOSTS lists the names that people call it by, separated by commas, such as notes.example.com or a router's nas.lan or nas.fritz.box. The server refuses any other, apart from an address or a local name such as localhost.
- STET_BEHIND_PROXY=https says that a proxy in front of it handles TLS. With no proxy, as on a local network, set it to `none`. Passwords and cookies then travel unencrypted.
- DATA is the folder that it saves in, which has to be on a disk that lasts. After the first start, set DATA_THERE=1, so that it won't start empty if that disk is missing. Back it up with `out/backup --from FOLDER --to NEW_FOLDER`, and never with cp.
- ADMIN_EMAIL and ADMIN_PASSWORD add an admin. Use an address that's yours, since its mail can reset the password. If no admin can sign in, a new address adds another.
- SMTP is the mail relay's HOST:PORT, and SMTP_LOGIN is user:password@HOST if it needs a login. MAIL_FROM is the sender's address, and SITE_URL is where a mail's links lead.
