# Notes

## Open questions
- **How private should a month's total be?** The brief hides raw readings, and shows the group's middle. But a middle is often some home's exact total, with no name on it. We show one only when three homes cover the month. Someone who enters false readings, or an organizer who groups a home with two of their own making, can still work out a neighbor's monthly totals. A higher minimum would make that harder, and leave small clubs with nothing to see.
- **Which side of a reading does its own day fall on?** We take a reading as made at the start of its day. So readings on March 1 and April 1 cover March, and one on March 31 leaves a day open.
- **What if nobody saw a replaced meter's last number?** We don't guess. The days since the reading before are unknown, and their months stay out of the comparison.
- **A tenth of what?** A verdict takes a tenth of the lower figure, so "Lower at home" starts at about 9% below the group's trend, and "Higher at home" at 10% above. With a tenth of the trend, a home that didn't change while its group rose 10% would be told that it went up with the group.

## Rules that always hold

### Who may see and do what
- **A visitor** can sign up or sign in, and sees nothing else.
- **A resident** sets up a home, or accepts an invitation to one. They see and change that home's details and readings, and see the middle of its group.
- **An organizer** makes groups and puts homes in them. They see each home's details, who lives there, and each group's middle. They can invite and disable residents, and can have a home of their own.
- **An admin** is an organizer who also gives out roles.

### Privacy
- Only the people who live in a home can see its readings and their notes. An organizer or an admin can't.
- Only they can change its readings or its details.
- Nobody gets into a household unless someone who lives there has invited them.
- Nobody is removed from a household but by themselves, or by a housemate who came before them. That order holds even if the server's clock is set back.
- Nobody is shown a middle that comes from fewer than three homes.
- When the last person leaves a home, its readings go with it.

### Readings
- A home has at most one reading for a date, and none is entered for a date that hasn't come. If the server's clock is set back behind a saved reading, that can stay, or be deleted or given an earlier date.
- A meter's number never goes down, unless the meter was replaced.
- The whole units spread over the days between two readings add up to exactly the difference between those readings.
- They're spread evenly: no day gets more than one unit above another.
- Numbers from two different meters are never subtracted from each other.

### Comparing
- A month's use is the sum of its days.
- A home joins a month's comparison only when its readings cover every day of that month.
- The middle is the median: no more than half of the homes used more, and no more than half used less.
- Only an organizer makes or changes a group, or puts a home in one.
- A home is only ever in a group that takes its type and its heating.

## Other rules
- A person lives in one home at a time, and a home has one meter at a time.
- A meter's number is whole kWh, of up to eight digits. Dates start at the year 2000.
- The server doesn't know the club's time zone, so it takes a date once that has begun anywhere. The form stops at the device's today.
- A replacement can't be moved past another reading, or deleted from between two. If it never happened, untick it.
- A reading belongs to the meter that the home had on its date. So correcting an ordinary reading's date can move it to another meter.
- A home whose details stop fitting its group leaves it, and waits for an organizer. A group can't be deleted while it has homes, or changed so that one of them doesn't fit.
- No two groups have the same name.
- A home's own month counts toward its group's middle. With an even number of homes, the middle is halfway between the middle two, rounded up.
- Past months are compared among the homes that are in the group today, with their readings as they stand today.
- A home that gives a "like this since" date stays out of the months that began before it.
- A month's verdict sets the home's change in daily use, from the month before, against the middle of the changes of the homes that join both months. If either ends at least a tenth above the other, the home has changed by itself. Otherwise it moved with its group, if the group's two months are a tenth apart in the same way, or else it's in step.
- A change is rounded to the nearest percent. A home that used nothing in the month before has none, and doesn't count toward the three that its group's change needs.
- An invitation to a household is for one email address, and works once. It isn't mailed: it shows when that address signs in. A home can have ten open.
- When someone leaves a household, the invitations from them and to them end. The last person leaves by deleting the home.
- Disabling an account leaves its home in its group. An organizer can take it out.
- Pasted readings are added together or not at all. Their dates have to be written as 2026-01-31, and any that are already saved are skipped.
- A resident can ask for a reminder, which is mailed at 15:00 UTC on the first of each month. It stops when they leave their household.
- A meter that rolls over to zero is entered as a replacement, with the old number carried on, such as 100020 for 00020.
- The reading form warns of a number that means over 60 kWh a day and over five times the home's average, or over 300 a day if there's no average yet. It can still be saved.
