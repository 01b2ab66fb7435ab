# Reviews

## 8 January 2027, at 9494ff6

I found one small bug, and no wrong figure, panic or silent loss of a plan.

### What I tried

All of it was on the built page, in Chromium.

- 60 generated plans, with night work, breaks, days of their own and two weeks. I compared the new place's year, its suggestion and a tried shift with a separate model, made from NOAA's formulas and the tz database. Sleep and work agreed exactly, and free sun to within an hour a year. The exception was Edmonton, where my tz data was older than Stet's.
- Keeping 56 of those shifts. The year's figures stayed as tried, apart from the four whose start crossed midnight, each of which had its warning.
- Real keys in the time, number and city fields. Leaving a field half typed to press Try it, keep a shift or change weeks. Double clicks, a drag off the hourglass, and taps on a 340-pixel screen.
- Two tabs that each keep a shift, a frozen tab, and Back to a cached page. Full storage, a saved plan that's cut short, broken links, a copied link, and Start over with Undo.
- Both poles, the furthest time zones, and clock changes on the year's first and last days.

### Bugs

**1. With two weeks in one city, the table doesn't say which week it shows.**

- Input: from the example, set Moving to as Lisbon. Turn on "My week would be different there", and end work at 14:00. Scroll to "Every minute, counted once".
- Right answer: its tabs are "Lisbon (now)" and "Lisbon (new)", as the form's are. README.md says "If both places have one name, they're marked "(now)" and "(new)"", and the two years differ: 1,913 h of free sun against 2,689 h.
- What it did: both tabs say "Lisbon", and nothing else in the table says whose figures they are.

### For the owner to decide

These follow the ticket or README.md, or break neither, but each could hurt someone.

**1. Keeping the page's own suggestion can take 7 hours of work out of the week.** This is README.md's open question, about a start that crosses midnight.

- From the example, set work from 02:00 to 10:00, no travel, and both sleeps from 14:00 to 21:00. Give Tuesday work from 01:00 to 09:00. Both places suggest 2 h earlier. Press Try it, and keep it.
- Tuesday's work is now from 23:00 to 07:00, on top of Wednesday's 00:00 to 08:00. The year's busy time falls from 2,088 h to 1,724 h. Tromsø's free sun is 2,505 h, where the trial had 2,388 h, so the move seems to gain 173 hours and not 66.
- Beforehand the page says to check the workdays, and that "the figures may change". Afterwards the plan is saved with no warning, since one day's work may overlap another's.
- The ticket says to move the times as if typed, but SPEC.md says that a suggested shift keeps the workday's length. Should this be refused, as an overlap with sleep is, or should the work move to the other day? Should two days' work that overlaps get a warning?

**2. A suggestion may be one that can't be kept.** From the example, set work from 00:00 to 08:00, sleep before a workday from 12:00 to 19:00, and before a day off from 23:00 to 07:00. Both places say "Start 2 h earlier, at 22:00", but after Try it, "Make these my hours" is disabled. The page says why. The ticket has no such exception.

**3. A broken link shows your own plan, while offering to "Go to my own plan".** Save a plan, and open a link that's cut short. The notice says that the link couldn't be read, but not whose plan is shown. A shift that's kept there, or any other edit, is saved over yours with no Undo, though under a good link it wouldn't be. Should the notice say "This is your own plan"?

**4. Start over asks nothing, and its Undo is easily lost.** Change the plan, press Start over, and then reload, or try a shift and keep it. The Undo has gone, and the page has no way back to the old plan. "Save it in place of mine" asks before the same loss.
