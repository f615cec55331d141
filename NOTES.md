# Notes

## Rules that always hold

### Who may see and do what
- **A visitor** can sign up or sign in, and sees nothing else.
- **A resident** sets up a home, or accepts an invitation to one. They see and change that home's details, readings and projects, and see the middle of its group.
- **An organizer** makes groups and puts homes in them. They see each home's details, who lives there, and each group's middle. They can invite and disable residents, and can have a home of their own.
- **An admin** is an organizer who also gives out roles.

### Privacy
- Only the people who live in a home can see its readings and their notes. An organizer or an admin can't.
- Only they can change its readings or its details.
- Only they can see or change its projects, which make no difference to what anyone else is sent.
- Nobody gets into a household unless someone who lives there has invited them.
- Nobody gets into a household on the invitation of someone who's disabled.
- Only its household, or the person whom it's for, ends an invitation.
- Nobody is removed from a household but by themselves, or by a housemate who came before them. So nobody else removes its first resident, even one who's disabled. That order holds even if the server's clock is set back.
- Nobody is shown a middle that comes from fewer than three homes.
- Below three homes, nobody is told how many join a month, even by which months are listed.
- Before a home is set up, its resident is told that an organizer, or a neighbor who enters false readings, could work out its monthly totals.
- When the last person leaves a home, its readings and projects go with it. Until then, no change takes away more than one reading.

### Readings
- A home has at most one reading for a date, and none is entered for a date that hasn't come. If the server's clock is set back behind a saved reading, that can stay, or be deleted or given an earlier date.
- A meter's number never goes down, unless the meter was replaced.
- The whole units spread over the days between two readings add up to exactly the difference between those readings.
- They're spread evenly: no day gets more than one unit above another.
- Numbers from two different meters are never subtracted from each other.
- Correcting a date never moves a reading onto another meter.

### Comparing
- A month's use is the sum of its days.
- A home joins a month's comparison only when its readings cover every day of that month.
- No verdict, a home's own or a neighbor's, rests on readings that are more than 45 days apart. Beyond a home's totals, the middles and verdicts learn only whether it passes that rule.
- The middle is the median: no more than half of the homes used more, and no more than half used less.
- Only an organizer makes or changes a group, puts a home in one, or takes out a home that still fits.
- No "like this since" date is entered or changed to one that hasn't come. One that's already saved can stay, and doesn't block other changes to the home.
- A home is only ever in a group that takes its type and its heating.

### Projects
- A home has at most 50 projects. None is given a date that hasn't come.
- A home's own readings never move its neighbors' trend. That always comes from three or more other homes, and below three it tells nothing of how many.
- Of a neighbor, the trend learns only its monthly totals, and which months pass the rule of 100 days.
- A result sets only whole months after the project against the same whole months before it, and is exactly the sum of the rows that count.
- Results are never added together.

### Bills
- A home's use for two periods that meet adds up to exactly its use for the whole.
- From one reading's date to the next, it's exactly what the Readings screen lists for them.
- A period's middle comes from the group's monthly middles alone, so it tells nothing more of a neighbor. For a calendar month, it's that month's middle.
- A home whose monthly totals equal the middles is never told that a bill is above or below. For a calendar month, the difference is the one in that month's row.
- Checking a bill saves nothing, and gives no verdict.

## Other rules
- A person lives in one home at a time, and a home has one meter at a time.
- A meter's number is whole kWh, of up to eight digits. Dates start at the year 2000.
- The kWh a day are shown to the nearest tenth, and an exact half rounds up.
- A reading counts from the start of its day. So readings on March 1 and April 1 cover March, and one on March 31 leaves a day open.
- If nobody saw a replaced meter's last number, the days since the reading before stay unknown, and their months stay out of the comparison.
- The server doesn't know the club's time zone, so it takes a reading's date, or a "like this since" date, once that has begun anywhere. The forms stop at the device's today.
- A replacement can't be moved past another reading, or deleted from between two. If it never happened, untick it.
- A reading belongs to the meter that the home had on its date. A correction can't move it past a replacement, in either direction, but it can be deleted and added again.
- A home whose details stop fitting its group leaves it, and waits for an organizer. A group can't be deleted while it has homes, or changed so that one of them doesn't fit.
- No two groups have the same name.
- A home's own month counts toward its group's middle. With an even number of homes, the middle is halfway between the middle two, rounded up.
- Where a month with too few homes shows, it says "Fewer than three homes". A household sees all of its own months, and an organizer sees those from the group's first middle to its last.
- Past months are compared among the homes that are in the group today, with their readings as they stand today.
- A home that gives a "like this since" date stays out of the months that began before it.
- A month's verdict sets the home's change in daily use, from the month before, against the middle of its group's changes. If either ends at least a tenth above the other, the home has changed by itself. Otherwise it moved with its group, if the group's two months are a tenth apart in the same way, or else it's in step. The tenth is of the lower figure, so "Lower at home" starts at about 9% below the group's trend, and "Higher at home" at 10% above.
- A change is rounded to the nearest percent. A home has one only if it joins both months, used something in the first, and every day of both lies between neighboring readings at most 45 days apart. Without one it gets no verdict and doesn't count toward its group's change, which takes three. It still has its total, and counts toward the middle.
- A month is compared if the home joins it and the group has a middle. If it then has no verdict, its summary and its row give the first reason that applies: the month before isn't compared (the home missed it, or it has no middle), the home used nothing in it, the home's readings are too far apart, or too few homes have a change. The summary names the earliest pair of readings that's too far apart.
- An invitation to a household is for one email address, and works once. It isn't mailed: it shows when that address signs in. A home can have ten open, counting any that are on hold. Inviting an address again replaces its invitation and its sender, even when ten are open.
- While its sender is disabled, an invitation isn't shown to its guest and can't be accepted, and the household's list marks it "On hold". It works again if the sender is enabled, or a housemate invites that address. It can still be withdrawn, or declined from a screen that was already open.
- An account that was invited under People isn't held when whoever invited it is disabled. Its link still works, and gives it the role that it was invited with.
- When someone leaves a household, the invitations from them and to them end. The last person leaves by deleting the home.
- Disabling an account leaves its home in its group. An organizer can take it out.
- Pasted readings are added together or not at all. Their dates have to be written as 2026-01-31, and any that are already saved are skipped. The dialog names each replacement among them before they're saved.
- A pasted row whose first cell is "Date", on any line, has to have the download's headings in their order: Date, Number, Note, Old meter. Capitals, spaces around them and empty cells at the end don't matter, and the last two may be left out. Otherwise the whole paste is refused, with the line and the headings that are wanted.
- Pasted rows with the same date, number and replacement count once, with the first one's note. Unsaved rows that share a date and differ in those refuse the whole paste, which is said to have that date twice.
- Where commas separate the pasted columns, a row is refused if one of them could be inside a number, as in 20,412. A row of the app's own download is taken as it stands.
- A dialog closes at Escape or Cancel, and not at a click beside it.
- A resident can ask for a reminder, which is mailed at 15:00 UTC on the first of each month. It stops when they leave their household.
- A meter that rolls over to zero is entered as a replacement, with the old number carried on, such as 100020 for 00020.
- The form that adds or edits a reading warns if the days before it, or else the days after it, come to over 60 kWh a day and over five times the home's average, or over 300 a day if there's no average yet. It gives the kWh a day. For the days after, it names the next reading's date and asks whether a digit is missing. It can still be saved. A number that's below the one before is told that instead.
- That average is from all of the home's other readings, earlier and later. It leaves out days whose use isn't known from those, such as the days on both sides of a replacement that's being added or edited.
- A project has a name of 1 to 60 characters, and a date from the year 2000 on that has come, as for a reading. If the clock is set back behind a saved project, it can keep its date. Two projects can share a name or a date.
- A project's months begin on or after its date, and their same month a year before ended before that date. It lists those that have ended, by the device's today or by the home's latest reading.
- A home can be measured in a month if its readings cover it and the one a year before, every day of both lies between neighboring readings at most 100 days apart, and it used something in the earlier one. A neighbor's "like this since" date keeps its months out. The home's own doesn't, and the 45 days don't apply.
- The neighbors' trend is the middle of the changes in total, from a year before, of the other homes in the group today that can be measured. Each change is first rounded to the nearest percent.
- A month counts if the home can be measured in it and it has a trend. Its expected use is its total of a year before, moved by the trend, to the nearest kWh. Halves round up, here and in each percent.
- A month that doesn't count shows what's known of it, no expected use, and the first reason that applies: the readings don't cover it, they don't cover the year before, they're too far apart, nothing was used a year before, or "Fewer than three neighbors".
- With fewer than three months that count, a result is "Too early to tell", and has no total. If the sums of expected and used differ by at most 5% of the expected, it's "No clear difference". Otherwise it's "Saved" or "Used more", with the difference and its nearest percent of the expected, unless nothing was expected.
- A result says that it includes each other project that's dated after the first day of the earliest year-before month used, and no later than the last day of the last month that counts. "Too early to tell" does too, as soon as one month counts.
- A result that has a total says that it's an estimate. Until six months count, it adds that it's rough.
- Under "Latest project", the overview shows the result of the latest-dated project, or of the one that was added last if several share that date. Its chart marks each project, at the edge if it's outside the months that are drawn.
- A bill's period runs from the start of its first date to the start of its second. Both are from the year 2000 on, and the second is 1 to 366 days after the first. They needn't have come. Other dates get the first of those that they break, and no figures.
- A home's use in a period is the sum of its days, shown with their number and the kWh a day. If its readings miss any, it's told how many instead, and gets no difference from the middle.
- For a period's middle, each month's middle is spread evenly over that month's days, as the use between two readings is, and the period's days are added up. If any of them is in a month with no middle, it names the earliest such month, as in "Fewer than three homes cover all of June 2026". So it waits for a bill's last month to end. It shows even if the home's own readings miss days. A home in no group is shown nothing about a group.
- A period's difference from the middle isn't taken from the home's use, but from its own monthly totals, evened out just as the middles are. That figure is shown beside the difference.
- Where the use and the middle both show, "Before your home changed" takes the place of the difference if the period's first month began before the home's "like this since" date. Otherwise there's none if its readings miss a day of any of the period's months, and it's told the earliest such month.
- A bill's dates stay on the screen only. They aren't sent to the server or kept on the device.
