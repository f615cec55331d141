# Reviews

## 2027-01-08, of 1bbea4f
Two small bugs, and no lost data, panic or wrong sum. The first question for the owner, on bills, matters more than either bug.

### What was tried
All of this used the built server, by its calls and in Chromium.
- **Figures.** For four random clubs, with replacements, unseen numbers, months of no use, "like this since" dates and gaps on both sides of 45 and 100 days, 444 checks of months' rows, projects and bills all matched a separately written model.
- **Input.** Impossible and half-typed dates, numbers with commas and points, odd notes and pastes, far-off months, and several time zones and languages. The signed-in screens fit 360 pixels.
- **People.** A visitor, a neighbor and an organizer reaching for a home, a housemate removed while editing, a disabled resident, and signing out and going Back.
- **Twice and at once.** Two housemates editing and deleting one reading, three readings at once for one date, a repeated call and a restart. Crashes and failing disks weren't tried.
- **Size.** With 150 homes of 27 years each and 50 projects, the overview's reply took under half a second. A paste of 9,870 rows with 120-letter notes was saved. With Japanese notes of that length it was refused whole, as too large.

### Bugs, worst first
**1. A digit that's missing from the earliest reading gets no warning.**
- Input: a home has 20412 on March 1, 2026, 20712 on April 1 and 21012 on May 1. Under "Add a reading" it enters an old bill of February 1 as 2013, for 20132.
- Right: a warning. NOTES.md says that the form warns of a number that means over 60 kWh a day and over five times the home's average. This means 657 a day, against about 10, and the overview invites readings from old bills.
- Seen: the form says only "Enter whole kWh, without any red digits or decimals", and saves it. February is then 18,399 kWh, and counts in the group. Beside two steady neighbors, March is praised as "Lower at home", with "your daily use fell 99%". Editing the earliest reading from 20412 to 2041 gets no warning either.

**2. The paste form takes tomorrow's date.**
- Input: at 06:00 on January 8, 2027 in Los Angeles, paste `2027-01-09, 9000`.
- Right: a refusal. NOTES.md lets the server take a date that has begun anywhere, but says that the forms stop at the device's today. "Add a reading" does refuse this date.
- Seen: it's saved, and the overview says "Your last reading was on Jan 9, 2027". Until that day, its editor won't save even a note unless the date is changed.

### For the owner to decide
README.md or NOTES.md names each of these gaps, so they aren't counted as bugs.

1. **Should a bill that was high for everybody tell everybody that they're above the middle?** A group's three homes all read 0 on December 15, 2025, 310 on January 15, 1860 on February 15 and 2140 on March 15. From January 15 to February 15, each used exactly 1,550 kWh. Each is told that the middle is "About 963 kWh", and that it's "587 kWh above". The middle is evened out over whole months and the home's own use isn't, so this gives the wrong answer to the question that the ticket asks. NOTES.md's open question gives the reason, which is the neighbors' privacy, but not this cost.
2. **Should a project that did nothing be told "Saved"?** Four homes all use 30 kWh a day from December through February, and 10 otherwise. Three are read on every first. Ann's is read on the first of February, May, August and November until November 2025, and then on every first through June 2026. Her project of March 1, 2026 gets "Saved", by 384 kWh or 29%. One of December 1, 2025 gets "Used more", by 404 kWh or 13%, and with six months it's no longer called rough.
3. **Should the day of a monthly reading decide a verdict?** Three homes all use 10 kWh a day, and 40 from January 25 through 31, 2026. Two are read on every first, and Ann's on every 15th. She gets "Lower at home" for January, "Higher at home" for February and "Lower at home" for March.
4. **Is it all right that monthly totals can give away a reading's date?** Bo reads 5000 on January 1, 2026, 5750 on March 17 and 7870 on July 1, and his is the middle of three homes. The others are sent middles of 310, 280, 460, 600, 620 and 600. That's 10 a day and then 20, so March's 460 puts a reading on March 17, and gives the use on each side of it. Nobody entered a false reading. Residents are warned only about their totals.
5. **Should a bill that has just come say "Fewer than three homes"?** Four homes all have readings from November 1, 2026 to January 8, 2027. A bill from December 6 to January 6 gets those words, and nothing says that a middle will come once January is over. This is NOTES.md's first open question.
6. **Should a row that's typed under the download's headings be trusted?** Below `Date,Number,Note,Old meter`, the rows `2026-02-01,20,412,` and `2026-03-01,20712,,` save February's 20,412 as 20, with the note "412". The dialog shows only the last number.
7. **Should a household be able to remove a first resident who's disabled?** Their housemate can neither remove them nor delete the home, so its readings stay on the server even if that housemate leaves.
8. **Should a deleted home leave the disk at once?** Its note and its project's name were still readable in the data folder just afterward. They were gone once the server had been stopped and started.

## 2027-01-08, of 140ab43
A second review of the same code, looking where the one above didn't. Two small bugs, and no lost data, panic or leak of readings. The bugs and questions above still stand.

### What was tried
This used the built server, by its calls and in Chromium. The reminders used a scene that isn't committed.
- **Crashes and disks.** The server was killed 25 times while four homes saved readings. No confirmed save was lost, and each retry counted once. With its writes failing, it refused saves, went on reading, and recovered. With a data file cut short, changed or missing, it had every reading or refused to start, except that it dropped a cut-off last save and logged that. A second server on the same folder was refused.
- **An upgrade.** Data from 37ce850, before there were projects, came through unchanged, and a form that was open across the upgrade saved.
- **Mail.** Refused, deferred and hanging mails didn't hold up the others, and mail outlasted a relay that was down and a crash. Reminders skipped a disabled resident and a deleted home, and came once after 100 days down.
- **Accounts.** Inviting an existing or higher-ranked address, withdrawn and outdated links, a disabled person joining again, two admins removing each other at once, and a changed ADMIN_EMAIL.
- **Interrupted forms.** Going offline, a stalled server, a reload, repeated clicks, a session that ends with a form open, another person signing in there, and two organizers editing one group. Also two-digit years, and pasting back a download with odd notes.
- **Load.** While 40 overviews were open, 100 homes of ten years each saved a reading within ten seconds. The slowest save took 39 ms.
- **Not tried.** Backups and the Dockerfile, since this toolchain lacks the tool that `stet deploy` needs. Nor a power cut, or mail over TLS.

### Bugs, worst first
**1. A mistyped number between a home's first two readings gets no warning.** This is akin to bug 1 above, but here there is an earlier reading.
- Input: a home has 20100 on February 1, 2026, 20380 on March 1, 20690 on April 1 and 20990 on May 1. Under "Add a reading" it types 20310, for 20110, on February 2.
- Right: a warning. That's 210 kWh a day against the home's average of 10. NOTES.md allows up to 300 only if there's no average yet.
- Seen: only the usual "That's 210 kWh since Feb 1, 2026, or 210.0 a day." The same 210 a day, as 20590 on March 2, does get the warning.

**2. A doubled space gives two groups the same name on screen.**
- Input: an organizer makes `Gas homes`, and then `Gas  homes` with two spaces. Both take duplexes with gas.
- Right: "Another group has that name.", as for a space at either end. NOTES.md says that no two groups have the same name.
- Seen: both are saved. The club has two cards called "Gas homes", and a home's menu offers "Put in Gas homes" twice, with nothing to tell them apart.

### For the owner to decide
Each of these keeps to README.md and NOTES.md, so they aren't counted as bugs.

1. **Should a neighbor's moving out erase a finished result?** Four homes use 20 kWh a day, and are read on every first from January 2025 to January 2027. Ann's uses 15 from her project of January 1, 2026, which gets "Saved", by 1,825 kWh over 12 months. One neighbor deletes their home, as the last person to move out has to. Her result becomes "Too early to tell", with "It takes 3 months that count, and this has 0", though waiting can't add a month. When a second does, all 24 months lose their middles and verdicts too.
2. **Should a change of heating ask when it happened?** Two heat-pump homes use 40 kWh a day from November through March, and 10 otherwise. Cy's used 10 all year on gas, and got a heat pump in July 2026. Cy changes the heating and saves, and nothing points out that "Like this since" is still empty. Once it's in the heat-pump group, its gas months count there. With its use unchanged, it gets "Lower at home" for November 2025 and "Higher at home" for April 2026.
3. **Should a paste's headings be checked?** Spreadsheet columns headed `Date`, `Previous reading` and `Current reading` have 2026-02-01, 20000, 20900, then 2026-03-01, 20900, 21500, then 2026-04-01, 21500, 21800. The headings are skipped, the previous readings are saved as the numbers, and the current ones as notes. So each bill's use lands a month late, and February is 900 kWh where it was 600. The only hint is "ending at 21500".
4. **Should disabling someone end the invitations that they sent?** A lodger invites a second address of their own, and an organizer then disables them. They sign up with that address, accept, and see the home's readings and notes again. The household's screen lists the invitation, but not who sent it or that the lodger is disabled.
5. **Is it all right that an organizer can read any home's monthly totals, unnoticed?** They sign up two more accounts, whose homes use 0 and 900 kWh a day, and put them in a group with Vic's. All twelve middles for 2026 are then exactly Vic's totals, including a July of 31 kWh that shows the home stood empty. Residents are warned that this can be done, but Vic is told only the group's name, its middles and that it has three homes.
