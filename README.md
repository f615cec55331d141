# Meters Down the Block

This is a web app for an energy club. Households read their electric meters whenever they remember. The app spreads the use between two readings evenly over the days, adds those days into calendar months, and draws each home's line against the middle of a group of similar homes. A month's verdict then tells a cold month for everybody from a change at home.

A household can also note a project, such as insulating the attic, and see whether it saved anything. On the Readings screen, it can check a bill's dates against its own readings and its group.

SPEC.md is the owner's brief, and NOTES.md has the detailed rules.

## The three promises
The app is written in Stet, whose compiler can prove that a rule holds for every input. A test only tries some inputs.

1. **Raw readings are visible only to their household.** It's proved that when an outsider, even an admin, asks the server about homes, groups or readings, a home's readings affect the answer only through its group's middles and its neighbors' trends. That nothing leaks through the lists of accounts and invitations, or the reply to a change, is only tested. A home's monthly totals aren't secret, as the limits below explain.
2. **The whole units spread across days always add up to the difference between the readings.** This is proved, and so is that no day gets more than one kWh above another. Where a meter was replaced, the difference is taken on the old meter. If nobody saw its last number, those days stay unknown.
3. **A home joins a month's comparison only when its readings cover that entire month.** This is proved, and so is that such a home does join, unless it says that its type or heating was different then.

The proofs are about the arithmetic and the server. That the right figures reach each screen is only tested.

## Try it
You need `stet`, and Node 22.15 or later. Start the server from this folder:

    ADMIN_EMAIL=you@example.com ADMIN_PASSWORD=a-long-password stet run --watch

The first build takes a minute or so. The server saves its data in data/, and prints its mail in the terminal. Open http://127.0.0.1:8081.

**First, add three homes.** Do this for each of Ann, Bo and Cy:

1. Press "Create an account". Enter the name, an address such as ann@example.com, and the password `a-long-password`, and press "Join". Enter the code that the terminal prints, and press "Join" again.
2. Give the home a name, choose "Townhouse" and "Gas", and press "Add my home".
3. Under "Readings", press "Spreadsheet" and then "Paste old readings". Paste that person's rows from below, and press "Add these".
4. Choose "Sign out" from the round button at the top right.

Ann reads her meter on the first of each month.

    2025-12-01, 1000
    2026-01-01, 1400
    2026-02-01, 1960

Bo reads his when he remembers.

    2025-11-21, 5000
    2026-01-01, 5410
    2026-02-10, 5970

Cy's use doubles in January.

    2025-12-01, 200
    2026-01-01, 450
    2026-02-01, 950

**Next, group them.** Sign in as you@example.com, with `a-long-password`. Under "Club", press "New group", name it `The Row`, tick "Townhouse" and "Gas", and press "Save group". Beside each home, press "Choose a group" and then "Put in The Row". Sign out.

**Then sign in as any of the three.** The overview shows January 2026, whose middle is **500 kWh**, from 3 homes. A typical home's daily use rose 40% from December.

| Home | December | January | Against the middle | Daily use | Verdict |
|-|-|-|-|-|-|
| Ann | 400 kWh | 560 kWh | 60 kWh above | rose 40% | Up with the group |
| Bo | 310 kWh | 434 kWh | 66 kWh below | rose 40% | Up with the group |
| Cy | 250 kWh | 500 kWh | The same | rose 100% | Higher at home |

Ann used the most, but her use rose no more than her group's, so she's told "It wasn't just you: your group used more too". Cy is right at the middle, but is told "You used more than your group's trend explains". src/readme.tests follows these steps, and checks these figures.

## Running a club
Anyone who can reach the server can create an account, and set up a home or accept a household's invitation to share one. An organizer puts the homes in groups, and a group needs three homes to have a middle. The first admin comes from ADMIN_EMAIL and ADMIN_PASSWORD, without which there's nobody to organize. Under People, an admin names more organizers and admins, and can demote or disable any other.

**When you disable an organizer or an admin, check People for accounts that they invited.** Those links go on working, so an admin who invited a second address could come back by it. People doesn't show who invited whom, so withdraw or disable any account that you don't recognize.

## Limits
**The figures are estimates.** They start from evenly spread days, so they can be far from what really happened.
- A verdict takes readings at most 45 days apart. Even so, a cold week near the turn of a month can be counted partly in the wrong one, and change the verdict. Readings near the first give the truest verdicts.
- A project's result supposes that without the project, the home's use would have moved from a year before as its neighbors' did. So it includes anything else that changed at home, and any error from spreading readings that are up to 100 days apart. It covers at most the project's first twelve months.
- A bill's middle spreads each month's middle evenly over that month, since a figure for just the bill's days would give away a neighbor's readings. So there's none until three homes cover the whole of each of the bill's months.
- A bill's difference evens out the home's own monthly totals in the same way, so that a cold week for everybody blames nobody. A rise at home within the bill's dates is therefore partly evened away, and one just outside them is partly counted.

**The past can change.**
- Months are compared among the homes that are in the group today, with their readings as they stand today. So when a neighbor leaves, old months can lose their middles, and a project's finished result can go back to "Too early to tell".
- A change of heating saves without a "like this since" date. Unless the household enters one, its earlier months count in its new group.

**A paste is checked less than a typed reading.**
- It gets no warning of a mistyped number.
- Under the download's exact headings, `Date,Number,Note,Old meter`, a row that ends in `20,412,` is read as the number 20 and the note "412".
- Cells are read by position: the date, the number, a note and the old meter's last number. If there are no headings, nothing can tell that a column holds something else, such as a bill's previous reading.

**Privacy has limits too.**
- An organizer, or a neighbor who enters false readings, could work out a home's monthly totals. A middle is often one home's exact total, and an organizer can tell whose by moving homes in and out of a group. A trend is likewise often one neighbor's exact change.
- If a meter is seldom read, its monthly totals can show the date of a reading, and the use between two.
- Whoever runs the server can read its files. A deleted home can stay in them for a while, and in any backup.
- Nobody else can remove a household's first resident. If that person has gone, the others can download the readings, leave, set up a new home and paste them in. They have to type their projects again, and should ask an organizer to take the old home out of its group, where it would count as a neighbor.

## What else is proved, and what is only tested
To check all of it, run `stet prove --thorough` and then `stet test --thorough --scripts`. Together they can take half an hour, and a few of the tests need Chromium.

| Subject | What is proved | What is only tested |
|-|-|-|
| Months | A month's use is the sum of its days. A month has a middle exactly when three or more homes join it, and the middle is their median. The list of months is the same whether none, one or two homes join any other. | The charts, the kWh a day and the difference from the middle are only tested. |
| Verdicts | A home's change, its group's change and the verdict for the two follow NOTES.md. No change rests on readings over 45 days apart. A home is never "Higher at home" unless its change is above its group's, or "Lower at home" unless it's below. | Passing a month's changes to its verdict, and the reason that's given for a missing one, are only tested. |
| Projects | Which months count, the neighbors' trend, the expected use, the sums, the finding with its percent, and the other projects that it includes all follow NOTES.md. A home's own readings never move its trend. | Passing the trends to a result, and leaving a month that's still under way off the list, are only tested. |
| Bills | A bill's use is the sum of its days, so two bills that meet add up to the whole. Its middle and the home's evened-out figure follow NOTES.md, and are equal if the home's totals are the middles. For a calendar month, they're that month's figures. | Subtracting one from the other, leaving that out before a "like this since" date, and the reason that's given for bad dates are only tested. |
| Saving readings | Only a household changes its readings. A change saves just what the server was sent, and loses at most one reading unless the home is deleted. A correction never moves a reading past a replacement. An ordinary next reading is accepted. | Turning typed or pasted text into readings, the warning of a mistyped number, the download, and accepting other fair changes are only tested. |
| Saving homes and projects | Only a household changes its details or its projects, and neither is given a date that hasn't come. No outsider's query is affected by a home's projects. A deleted home leaves nothing behind in the app. | The hour at which a date comes, that a corrected project is saved as typed, and that no two projects share an id are only tested. |
| Households | Nobody enters a household without its invitation to their address, or on one whose sender is disabled. Only the household or its guest ends an invitation. Nobody is removed but by themselves or an earlier housemate. | Looking up a person's address, the limit of ten invitations, when they end, and how one that's on hold is shown are only tested. |
| Groups | Only an organizer changes a group, puts a home in one, or takes out a home that still fits. No home is ever in a group that doesn't take its type and heating. Only a group's households and the organizers get its middles. | The rule on groups' names is only tested. |

Some rules are checked on every save, and a change that breaks one is refused. A home's readings are in order, with one for a date, no new one in the future, and no meter running backward. A home has at most 50 projects, and is never left with nobody in it. Only an organizer sets someone else's name.

Accounts, reminders, the wording of refusals, and what happens with stale screens, races, lost replies and restarts are only tested. The tests for leaks play a scene twice with different readings or projects, and check that outsiders are sent the same, though not every scene tries every call.

The proof of privacy covers the queries that src/privacy.stet lists, apart from the line that fetches the data for invitations on hold. All the proofs trust Stet's libraries, such as its store and its sign-in. They say nothing of how long an answer takes, or of a call that crashes or never ends.

## Finding your way
- share/ has the arithmetic, which both the server and the page use. Read logbook, daily_use, monthly_use, long_gaps, comparison and verdict, in that order, and then project, trend, savings and bill. They lean on calendar, median and percent.
- src/ is the server. state.stet and rules.stet have the data and its rules, and access.stet says who may see what. privacy.stet and two_meters.stet are only proofs.
- site/src/ is the page, which starts in app.stet.
- A .tests file sits beside the code that it tests, except that those that open the page are all in src/. They get their readings from share/samples.tests, and their people, homes and groups from src/helpers/. The scripts in test/ run the built server.

The page uses Stet's look, data tables, dialogs, menus, toasts, tooltips and icons. Its forms are in an AlertDialog, since a click beside a plain Dialog would throw away their typing. Stet has no part for charts, so the line chart and the calendar are drawn here. The chart's span is a segmented control and not tabs, since it changes one picture and has no panels. Projects are cards and not a data table, since each is a few sentences. Old readings are pasted and not sent by uploads, since no file is kept and a refused line can be mended in place.

## Putting it online
Stet's support for web pages is still experimental. Run `stet release`, which proves and tests the app and then writes it to out/. To build for another kind of machine, add a target such as `--target x86_64-linux-gnu`. Copy everything in out/ to the server, and run out/main there with these environment variables:
- HOST=0.0.0.0 serves other machines, and PORT is 8080 by default. HOSTS lists the names that people call it by, separated by commas, such as meters.example.com. The server refuses any other, apart from an address or a local name such as localhost.
- STET_BEHIND_PROXY=https says that a proxy in front of it handles TLS. With no proxy, as on a local network, set it to `none`. Passwords and cookies then travel unencrypted.
- DATA is the folder that it saves in, which has to be on a disk that lasts. After the first start, set DATA_THERE=1, so that it won't start empty if that disk is missing.
- ADMIN_EMAIL and ADMIN_PASSWORD add an admin. Use an address that's yours, since its mail can reset the password. If no admin can sign in, a new address adds another.
- SMTP is the mail relay's HOST:PORT, and SMTP_LOGIN is user:password@HOST if it needs a login. MAIL_FROM is the sender's address, and SITE_URL is where a mail's links lead. Nobody can join until mail works.

To make a backup, stop the server, copy the whole DATA folder, and start it again. Never copy it while the server runs, since the copy may be unusable. To restore one, stop the server and put the copy in DATA's place. That undoes everything that was saved since, including the disabling of any account.

Some copies of Stet have tools for more. With those, `stet release --verify` and then `stet deploy docker` add a Dockerfile and out/backup, which is run as `out/backup --from FOLDER --to NEW_FOLDER`. Neither has been tried with this app.
