# Notes

SPEC.md has the brief, and README.md has the app's limits. These are the other rules.

## Rules that always hold

### Who may see and do what
- **A visitor** can sign up or sign in, and sees nothing else.
- **A resident** sets up a home, or accepts an invitation to one. Only the people who live in a home see its readings, their notes and its projects, or change those or its details. They also see the middle of its group.
- **An organizer** sees each home's details, who lives there, and each group's middle. Only an organizer makes or changes a group, puts a home in one, or takes out a home that still fits. They can invite and disable residents, and can have a home of their own.
- **An admin** is an organizer who also gives out roles.

### Households
- Nobody gets into a household but on the invitation of someone who lives there and isn't disabled. Only the household, or the person whom it's for, ends an invitation.
- Nobody is removed from a household but by themselves, or by a housemate who came before them, even if the server's clock is set back. So nobody else removes its first resident, even one who's disabled.
- When the last person leaves a home, its readings and projects go with it. Until then, no change takes away more than one reading.
- A home is only ever in a group that takes its type and its heating.

### Privacy
- No middle, group's change or trend comes from fewer than three homes. Below three, nobody is told how many there are, even by which months are listed.
- Of a home, the middles, verdicts and trends learn only its monthly totals, and which months pass the rules of 45 and 100 days. A bill's middle comes from the monthly middles alone.
- A home's projects make no difference to what anyone else is sent.
- Before a home is set up, its resident is told that an organizer, or a neighbor who enters false readings, could work out its monthly totals.

### Readings and dates
- No reading, project or "like this since" is given a date that hasn't come. The server doesn't know the club's time zone, so a date has come once it has begun anywhere. If the clock is set back, a saved date can stay, and doesn't block other changes. Such a reading can be deleted or given an earlier date.
- A home has at most one reading for a date, and a meter's number never goes down, unless the meter was replaced.
- The whole units spread over the days between two readings add up to exactly their difference, and no day gets more than one unit above another.
- Numbers from two different meters are never subtracted from each other, and correcting a date never moves a reading onto another meter.

### Months
- A month's use is the sum of its days, and a home joins its comparison only when its readings cover every one of them.
- The middle is the median: no more than half of the homes used more, and no more than half used less.
- No verdict, a home's own or a neighbor's, rests on readings that are more than 45 days apart.

### Projects
- A home has at most 50 projects.
- A home's own readings never move its neighbors' trend.
- A result sets only whole months after the project against the same whole months before it, and is exactly the sum of the rows that count. Results are never added together.

### Bills
- A home's use for two periods that meet adds up to exactly its use for the whole. From one reading's date to the next, it's exactly what the Readings screen lists for them.
- For a calendar month, a bill's middle and difference are those in that month's row.
- A home whose monthly totals equal the middles is never told that a bill is above or below.
- Checking a bill gives no verdict, and saves nothing. Its dates aren't sent to the server or kept on the device.

## Other rules

### People and groups
- A person lives in one home at a time, and the last to leave it does so by deleting it.
- An invitation to a household is for one email address, and works once. It isn't mailed, but shows when that address signs in. An address such as jörg@example.com can't be invited. A home can have ten open, counting any on hold.
- Inviting an address again replaces its invitation and its sender, even when ten are open. When someone leaves, the invitations from them and to them end. So if a lodger repeats a housemate's invitation, it ends when the lodger leaves.
- While its sender is disabled, an invitation to a household is marked "On hold", isn't shown to its guest and can't be accepted. It can still be withdrawn, or declined from a screen that was already open. It works again if the sender is enabled, or a housemate invites that address.
- Disabling an account leaves its home in its group.
- A resident can ask for a reminder, which is mailed at 15:00 UTC on the first of each month. It isn't sent while they're disabled, and stops when they leave their household.
- A home whose details stop fitting its group leaves it, and waits for an organizer. A group can't be deleted while it has homes, or changed so that one of them doesn't fit.
- A group can't take another's name, whatever its capitals or the spaces at its ends. But two names can differ by only a doubled or non-breaking space, and so look the same.
- A dialog closes at Escape or Cancel, and not at a click beside it.

### Readings and dates
- A meter's number is whole kWh, of up to eight digits. The dates of readings, projects and bills start at the year 2000.
- The date fields for a reading, a project and "like this since" stop at the device's today. The paste form doesn't, so it takes tomorrow's date once that has begun anywhere.
- A reading counts from the start of its day. So readings on March 1 and April 1 cover March, and one on March 31 leaves a day open.
- A home has one meter at a time, and a reading belongs to the one that it had on that date. A reading that belongs past a replacement has to be deleted and added again. A replacement can't be moved past another reading, or deleted from between two, but it can be unticked.
- A meter that rolls over to zero is entered as a replacement, with the old number carried on, such as 100020 for 00020.
- The kWh a day are shown to the nearest tenth. An exact half rounds up, here and in each middle, percent and expected use.
- The form that adds or edits a reading warns if the days before it, or else the days after it, come to over 60 kWh a day and over five times the home's average, or over 300 a day if there's no average yet. It gives the kWh a day. For the days after, it names the next reading's date and asks whether a digit is missing. It can still be saved. A number that's below the one before is told that instead.
- That average is from all of the home's other readings, earlier and later. It leaves out days whose use isn't known from those, such as the days on both sides of a replacement that's being added or edited.

### Pasting
- Pasted readings are added together or not at all. Their dates have to be written as 2026-01-31, and any that are already saved are skipped. The dialog names each replacement among them before they're saved.
- A row whose first cell is "Date", on any line, has to have the download's headings in their order: Date, Number, Note, Old meter. Capitals, spaces around them and empty cells at the end don't matter, and the last two may be left out. Otherwise the whole paste is refused, with the line and the headings that are wanted.
- Rows with the same date, number and replacement count once, with the first one's note. Unsaved rows that share a date and differ in those refuse the whole paste, which is said to have that date twice.
- Commas, semicolons, tabs or bars can separate the cells. With commas, a row is refused if one of them could be inside a number, as in 20,412, unless the row has four cells and the paste starts with the download's exact headings.

### Months and verdicts
- A home's own month counts toward its group's middle. With an even number of homes, the middle is halfway between the middle two.
- A home that gives a "like this since" date stays out of the months that began before it.
- A household sees all of its own months, and an organizer sees those from the group's first middle to its last. Where a middle is missing, a month says "Fewer than three homes", a bill says that they "cover all of" the earliest such month, and a project's row says "Fewer than three neighbors".
- A home's change is how far its daily use moved from the month before, to the nearest percent. It has one only if it joins both months, used something in the first, and every day of both lies between neighboring readings at most 45 days apart. Without one it gets no verdict, but still has its total and counts toward the middle. The group's change is the middle of its homes' changes.
- A verdict sets the home's change against the group's. If either ends at least a tenth above the other, the home has changed by itself. Otherwise it moved with its group, if the group's two months are a tenth apart in the same way, or else it's in step. The tenth is of the lower figure, so "Lower at home" starts at about 9% below the group's change, and "Higher at home" at 10% above.
- A month is compared if the home joins it and the group has a middle. If it then has no verdict, its summary and its row give the first reason that applies: the month before isn't compared (the home missed it, or it has no middle), the home used nothing in it, the home's readings are too far apart, or too few homes have a change. The summary names the earliest pair of readings that's too far apart.

### Projects
- A project has a name of 1 to 60 characters. Two projects can share a name or a date.
- A project's months begin on or after its date, and their same month a year before ended before that date. It lists those that have ended, by the device's today or by the home's latest reading.
- A home can be measured in a month if its readings cover it and the one a year before, every day of both lies between neighboring readings at most 100 days apart, and it used something in the earlier one. A neighbor's "like this since" date keeps its months out, but the home's own doesn't.
- The neighbors' trend is the middle of the changes in total, from a year before, of the group's other homes that can be measured. Each change is first rounded to the nearest percent.
- A month counts if the home can be measured in it and it has a trend. Its expected use is its total of a year before, moved by the trend, to the nearest kWh.
- A month that doesn't count shows what's known of it, no expected use, and the first reason that applies: the readings don't cover it, they don't cover the year before, they're too far apart, nothing was used a year before, or there's no trend.
- With fewer than three months that count, a result is "Too early to tell", and has no total. If the sums of expected and used differ by at most 5% of the expected, it's "No clear difference". Otherwise it's "Saved" or "Used more", with the difference and its nearest percent of the expected, unless nothing was expected.
- A result says that it includes each other project that's dated after the first day of the earliest year-before month used, and no later than the last day of the last month that counts. "Too early to tell" does too, as soon as one month counts.
- A result that has a total says that it's an estimate. Until six months count, it adds that it's rough.
- Under "Latest project", the overview shows the result of the latest-dated project, or of the one that was added last if several share that date. Its chart marks each project, at the edge if it's outside the months that are drawn.

### Bills
- A bill's period runs from the start of its first date to the start of its second, which is 1 to 366 days later. They needn't have come. Other dates get no figures, and the first reason that applies: one is before 2000, they're out of order, or they're too far apart.
- A home's use in a period is the sum of its days, shown with their number and the kWh a day. If its readings miss any, it's told how many instead, and gets no difference from the middle.
- For a period's middle, each month's middle is spread over that month's days as the use between two readings is, and the period's days are added up. It shows even if the home's own readings miss days. A home in no group is shown nothing about a group.
- The home's own monthly totals are evened out in the same way, and that figure is shown beside its difference from the middle. "Before your home changed" takes the place of both if the period's first month began before the home's "like this since" date. Otherwise there's neither if its readings miss a day of any of the period's months, and it's told the earliest such month.
