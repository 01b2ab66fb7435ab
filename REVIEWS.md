# Reviews

## 8 January 2027, at 9494ff6

I found one small bug, and no wrong figure, panic or silent loss of a plan.

### What I tried

All of it was on the built page, in Chromium.

- 60 generated plans, with night work, breaks, days of their own and two weeks. I compared the new place's year, its suggestion and a tried shift with a separate model, made from NOAA's formulas and the tz database. Sleep and work agreed exactly, and free sun to within an hour a year. The exception was Edmonton, where my tz data was older than Stet's.
- Keeping 56 of those shifts. The year's figures stayed as tried, apart from the four whose start crossed midnight, each of which had its warning.
- Real keys in the time, number and city fields. Leaving a field half typed to press Try it, keep a shift or change weeks. Double clicks, a drag off the hourglass, and taps on a 340-pixel screen.
- Two tabs that each keep a shift, a frozen tab, and Back to a cached page. Full storage, a saved plan that's cut short, broken links, a copied link, and Start over with Undo.
- Both poles, the furthest time zones, and clock changes on the year's first and last days.

### Bugs

**1. With two weeks in one city, the table doesn't say which week it shows.**

- Input: from the example, set Moving to as Lisbon. Turn on "My week would be different there", and end work at 14:00. Scroll to "Every minute, counted once".
- Right answer: its tabs are "Lisbon (now)" and "Lisbon (new)", as the form's are. README.md says "If both places have one name, they're marked "(now)" and "(new)"", and the two years differ: 1,913 h of free sun against 2,689 h.
- What it did: both tabs say "Lisbon", and nothing else in the table says whose figures they are.

### For the owner to decide

These follow the ticket or README.md, or break neither, but each could hurt someone.

**1. Keeping the page's own suggestion can take 7 hours of work out of the week.** This is README.md's open question, about a start that crosses midnight.

- From the example, set work from 02:00 to 10:00, no travel, and both sleeps from 14:00 to 21:00. Give Tuesday work from 01:00 to 09:00. Both places suggest 2 h earlier. Press Try it, and keep it.
- Tuesday's work is now from 23:00 to 07:00, on top of Wednesday's 00:00 to 08:00. The year's busy time falls from 2,088 h to 1,724 h. Tromsø's free sun is 2,505 h, where the trial had 2,388 h, so the move seems to gain 173 hours and not 66.
- Beforehand the page says to check the workdays, and that "the figures may change". Afterwards the plan is saved with no warning, since one day's work may overlap another's.
- The ticket says to move the times as if typed, but SPEC.md says that a suggested shift keeps the workday's length. Should this be refused, as an overlap with sleep is, or should the work move to the other day? Should two days' work that overlaps get a warning?

**2. A suggestion may be one that can't be kept.** From the example, set work from 00:00 to 08:00, sleep before a workday from 12:00 to 19:00, and before a day off from 23:00 to 07:00. Both places say "Start 2 h earlier, at 22:00", but after Try it, "Make these my hours" is disabled. The page says why. The ticket has no such exception.

**3. A broken link shows your own plan, while offering to "Go to my own plan".** Save a plan, and open a link that's cut short. The notice says that the link couldn't be read, but not whose plan is shown. A shift that's kept there, or any other edit, is saved over yours with no Undo, though under a good link it wouldn't be. Should the notice say "This is your own plan"?

**4. Start over asks nothing, and its Undo is easily lost.** Change the plan, press Start over, and then reload, or try a shift and keep it. The Undo has gone, and the page has no way back to the old plan. "Save it in place of mine" asks before the same loss.

## 8 January 2027, a second review, at d358cac

I found five small bugs, all in the controls or the layout. I found no miscounted figure, panic or loss of a saved plan.

### What I tried

All of it was on the release build, in Chromium, with the touch screens emulated. I looked where the first review didn't.

- Every day's reading, the jars' labels, the sunless days, and a grid of pixels from the light and the shutters, against a separate model. That was in eight cities, half of them in a leap year, with a break, a day of its own and a tried shift. Times agreed to within 2 minutes. The one exception was a 2-minute night as Utqiaġvik's midnight sun begins, which the model doesn't have.
- Taps that slip, scrolls that begin on an hourglass, and what moves under the pointer, at 13 widths from 320 to 1,920 pixels.
- The slider past its limits, keeping a shift by keyboard, my own dates for clock changes, cities typed without their accents, and odd ways to write a latitude.
- Back to a page that wasn't cached after another tab's edit, blocked storage, and a link's plan in a subfolder.
- Six locales, both sides of New Year, the print styles and high contrast.

### Bugs

**1. Tapping a day to read it can move the workday.**

- Input: on a touch screen 390 pixels wide, from the example, tap 22 December in Lisbon's hourglass. Let the finger slip 2 pixels to the right. Chromium still counts that as a tap, and sends a click.
- Right answer: the day reads "39 min of free sun", as it does for a still finger, and nothing else changes. README.md says to tap a day to read it, and to drag to try a shift.
- What it did: it began a trial of 15 min later. The day reads "54 min of free sun", and the places have 1,926 h and 1,816 h, not 1,913 h and 1,806 h. The headline and the suggestions name the trial, but with Tromsø's hourglass in the middle of the screen, those words are out of sight.
- It changes a shift that's being tried, too. Press Try it, for 2 h later, and tap a day with a slip of 2 pixels to the left. "Make these my hours" then saves work from 10:45, not 11:00.
- If the hours overlap sleep, 1 pixel is enough. With work from 06:00 to 14:00, it tried 1 h 30 min later, and the move's cost went from 291 hours to 181.

**2. "Copy a link" can do nothing, straight after a travel time is typed.**

- Input: from the example, start work at 08:00. Type 75 as the minutes' travel, and go straight from that field to press "Copy a link". I saw it at 1,280 × 720 with a mouse, and at 390 wide with a tap.
- Right answer: the link is copied, as it is after typing 45.
- What it did: the warning about sleep appeared, the button moved, and the press was lost. No message says so, and the clipboard keeps what it had, which may be a link to an earlier plan. Presses on "Best in winter" and "Start over" can be lost in the same way. On the phone, it also happened when the new time cleared the warning.

**3. The chart moves as a trial begins.**

- Input: from the example, set work from 23:00 to 07:00, and both sleeps from 11:00 to 18:00. Press the bar for 1 h later in Tromsø's chart.
- Right answer: the chart stays under the pointer. README.md says that "the chart doesn't move as a trial begins".
- What it did: with the warning about midnight, it dropped 93 pixels at 1,400 wide, and 178 at 390. It's only 88 high, so it leaves the pointer altogether. On a touch screen it also drops about 8 pixels in the example itself, with no warning.

**4. On a small phone, my own dates for clock changes can't be read.**

- Input: on a touch screen 360 pixels wide, open the line under Tromsø, and choose "Summer time on my own dates".
- Right answer: 28 Mar and 31 Oct, as at 390 wide. No other part of the page gives these dates in words.
- What it did: the months show as "M.." and "O..", so March can't be told from May without opening the list. At 320 wide, the days are cut to one digit too.

**5. A half-empty time in Day by day is put back without a word, if Done is pressed next.**

- Input: in Day by day, end Monday's work at 15:00. Press Backspace in that field, so that a part of it is empty, and then press Done.
- Right answer: README.md says that such a time "is put back, and says so".
- What it did: the dialog closed, and Monday still ends at 15:00, with no message anywhere.

### For the owner to decide

**1. "Use the usual hours" wipes every day's own hours, with no question and no Undo.** In Day by day, end Friday's work at 13:00 and Sunday's sleep at 10:00, and press it. Both are gone from the saved plan at once. It's right beside Done, and can lose a whole roster. Should it have an Undo, as Start over does?

**2. A city that's typed in full is dropped, unless it's picked.** Type "Oslo" in Moving to, and press Tab or click elsewhere. The field goes back to Tromsø with no message, though the number fields take their value when they're left. Emptying the field and pressing Enter does the opposite, and saves Longyearbyen. Should leaving the field pick an exact match?

**3. In high contrast, the charts have no bars.** With forced colors on, each chart is a row of empty boxes, and its key has no swatches. The suggestion's words, the hourglasses and the jars still show. Should the page support that mode?
