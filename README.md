# The Daylight You Get

This page is for someone who's thinking of moving north. It wraps this year's sunlight around your sleep and work, in two places, and shows how much of it you'd be free to enjoy. It also tells you whether starting work earlier or later would rescue some.

Each place's year is an hourglass of light, with the clock running across it and the days running down. Sleep is a curtain over it, and work is a blind. The light that gets through is your *free sun*, and it pours into a jar for each month.

## Running it

The page is written in Stet, whose pages are experimental, and it has only been tried in Chromium. Running it needs Node 22.15 or later, and its page tests need Chromium.

    stet run --watch    # serves it, and prints its address
    stet test           # runs the tests
    stet prove          # proves the claims
    stet release        # writes the site to site/dist

## Comparing two places

Say that you live in London, and have been offered a job in Helsinki. The page opens on an example of a move from Lisbon to Tromsø, and **Start over** goes back to that. These steps begin there. Their figures are for 2027, and will differ a little in another year.

1. Type London under **Living in**, and press Enter. Do the same with Helsinki under **Moving to**.
2. Under **Your week**, set work from 08:30 to 16:30. London now has 1,774 h of free sun and Helsinki has 1,896 h, so the headline says that the move would give you an extra 122 hours.
3. Choose **Best in winter**. Both places say "Start 2 h later, at 10:30". That rescues about 131 hours of winter sun in London, and about 72 in Helsinki.
4. Press **Try it** in either place. The blinds move, and the places have 1,979 h and 2,028 h. This is only a *trial*, so your hours are still as you entered them.
5. Press **Make these my hours** to keep the shift. Work is now from 10:30 to 18:30, and the places still have 1,979 h and 2,028 h.

From there, add your own sleep, travel and break, and turn on **My week would be different there** if the new job has other hours. Your plan is saved in the browser, and **Copy a link** puts it in a link for a friend.

## What's proved, and what's only tested

How the minutes are counted and which shift is suggested are proved. Where the sun is, and what the page draws, writes and saves, are only tested.

A proof covers every input, though most say nothing of a call that panics. The proofs start from the hours in a plan, the clock's reading and which minutes are light, and they stop at the values that the views are given. They're in site/src/rules, apart from those in app.stet and picture/frame.stet.

### These are proved

**The week is the one that you entered.** A minute is sleep, or work and travel, just when your hours and breaks say so, even across midnight or the end of Sunday. A day off has no work of its own, and setting one day's hours or break changes nothing else. Adding breaks only turns busy minutes into free ones, and only during the break of a day that would have been at work (schedule.stet and its parts).

**Each warning is given the right days.** They're just the days that overlap sleep, the workdays that get no work, or the workdays that have no room for their break (schedule/warnings.stet).

**Each minute is counted once.** Each figure for a day, a month or the year equals a plain count of its minutes as asleep, busy, free in daylight or free in darkness. The year's four figures add up to all its minutes, whatever the clocks do (meter.stet, tally.stet). Each day is in one month and has one row, each month has one jar, winter is its three months, and a clock is always on standard time or an hour ahead (calendar.stet, picture/frame.stet, plan.stet, clocks.stet).

**No sunrise is invented.** A day's sunrises and sunsets are just the minutes at which the light changes, each once and in order. One in the year's very first minute is left out, since there's no minute before it to compare. A day is called a polar day just when it has none and all its minutes are light, and a polar night just when it has none and all are dark (sky.stet).

**No longer run of sunless days is missed.** There's a run as long as the one that's given, and none that begins this year is longer, counting up to a year. Next year's first day of free sun, which ends a run that passes New Year, is proved too (tally.stet, place.stet).

**Each place keeps its own week.** With two weeks, setting one place's hours and limits leaves the other's as they were. The switch copies the first week only if there's no second, and never changes either. Editing with the switch off leaves the second alone (plan.stet).

**The headline's two parts add up.** The place's part is what the move would gain or cost with your present week, in whole hours, and the two parts add up to the difference between the places' rounded totals. A place or a week that's the same gets no part (difference.stet).

**A suggested shift keeps the workday's length, and never overlaps sleep.** It moves work and its break together, keeps both lengths by the clock, and moves no minute of your work or travel into your sleep. It's within your limits, and gains the minutes that it says. If any quarter-hour shift is possible then one is suggested, and no other gains more, or as much with a smaller move, or with an equal move that's earlier. If your hours are clear of sleep, you're only told to move them for a gain (advice.stet, routine.stet, schedule/shifts.stet).

**Every shift is weighed.** The chart is given each quarter of an hour from 4 hours earlier to 4 later, once and in order, with its true gain, and rightly marked as allowed, past your limits or overlapping sleep. The search that a drag or the slider uses finds the nearest allowed shift, or the earlier of two. The one that the arrow keys use never sticks or skips one (advice.stet).

**Keeping a shift gives the week that you tried, minute for minute, or changes nothing.** A shift that can be tried is refused just when it takes a workday's start across midnight, and the days that are said to cross are just those that do. Keeping one moves each time of work and break by the shift, makes the limits allow the same times on the clock, up to 4 hours each way, and changes nothing else. That the kept week is clear of sleep is checked on every press, and it's proved that nothing changes if it isn't (plan.stet, schedule/shifts.stet, advice.stet).

**Two buttons replace nothing without your say.** "Save it in place of mine" only saves after a yes to a question, or after a check has found that nothing would be lost. "Use the usual hours" only wipes your days after a yes, and the days for its question are just those that would lose something (app.stet, schedule/own_hours.stet).

### These are only tested

- The sun's height, which says which minutes are light, is compared with Meeus's longer formulas to what's 0.01° at the horizon. That's done in every city, and at generated places and offsets from 2000 to 2100. Sample sunrises and sunsets in four cities are within a minute of NOAA's formulas, and Tromsø's polar night has the same dates.
- The calendar's dates and weekdays are tested, and every city's clock changes are compared with the tz database from 2027 to 2037.
- Of the cities, 66 are within 0.15° of where the tz database puts them. For the other 41, it's only checked that their coordinates suit their clocks.
- The fields store what you type, explain what they refuse and show what a link has, and the first press of a button after typing works.
- The page gives the rules the right place, week and shift, from the forms, for the headline and when a shift is kept.
- A trial is within its own week's limits and clear of its sleep. The page asks the proved rule again whenever the plan changes, and a `tested claim` in state.stet checks the result after each event of a page test.
- With two weeks, one place's trial leaves the other alone. **Make these my hours** shows, is disabled and ends its own trial as the rules below say.
- Reading a day leaves a trial alone, a press becomes a drag at the right distance, and the chart stays put when it's pressed.
- Both questions say the right thing, the check that nothing would be lost is right, and **Use the usual hours** wipes the right week.
- Nothing else saves a link's plan, and neither a link nor an Undo replaces your plan unasked, even with two tabs, or Back and Forward. You're told of a saved plan that can't be read.
- The number of sunless days and your share of the daylight are right. So is when the headline gives the longest runs, and when a suggestion names a new start time.
- All that's drawn, written, saved or shared is left to page tests, which read back the figures and sample the canvases' pixels. They also open older links and saved plans, and follow the example above.

As the page runs, it checks that each time, limit, coordinate and offset from a field, a link or storage is in its range.

## The rules in detail

### The sun and the year

- Daylight means that the sun's top edge is above a flat horizon, halfway through a minute. Twilight counts as dark, and there's no weather.
- The year is the current one on your device. Winter is November to January in the north, and May to July in the south.
- An hourglass runs from July round to June in the north, and from January in the south, so that winter is always the waist. Both show one calendar year, so a northern one joins its December to its January, and the week at the waist isn't a real one.
- A run of sunless days is counted from a day in this year, and carries on into the next, for up to a year. So it can be longer than this year's count of them. The headline gives both places' longest runs if the new place's is 7 or more, and is the longer.

### Places and clocks

- Pick a city, or open the line under it to set its coordinates and clock changes. Your own dates for those take effect at 02:00 standard time. The cities' clocks are those of 2027, and will go stale as laws change.
- Your hours follow the clock. The hour that's skipped in spring isn't counted, and the one that repeats in autumn is counted both times.
- A workday's length is by the clock too, as a roster's is. So someone in Lisbon who works 16:00 to midnight, Saturdays too, may be told to start 2 hours later, though that makes one October workday a real hour longer, and one in March an hour shorter.

### Sleep, work and breaks

- A day's sleep is the one that ends on it, and its work is the one that begins on it. Travel is busy time, moves with work, and may begin the evening before.
- If work or travel overlaps sleep, the page warns you and counts those minutes as sleep.
- Hours that begin and end at the same time are empty, so 08:00 to 08:00 is no work. The page warns you of each workday like that, and says to enter a 24-hour shift by ending it a minute earlier. Days off, empty sleep and an empty break get no warning.
- A break applies to a workday if it begins after that day's work begins and ends before it ends, even past midnight. Otherwise that day gets none, and a warning names it. Empty work has no room for a break, so it gets both warnings.
- A break is free time, with no extra travel, unless sleep or another day's work or travel covers it. Sleeping in one isn't an overlap.
- Ticking Break gives 12:00 to 13:00, or in Day by day the usual break if there is one.

### Days with hours of their own

- In Day by day, any day can have its own sleep and work, and its own break or none. A day that's set to what's usual follows the usual again, even if that's no break.
- A day that's switched off keeps its own work and break for when it's switched on again. Meanwhile they don't make it count as different, and don't enable **Use the usual hours**.
- **Use the usual hours** asks first. It names the days that would lose their own hours or break, even a day that's switched off, and even if another tab changes them meanwhile. Declining or Escape changes nothing, and either answer leaves Day by day open.

### A week for each place

- The first time that **My week would be different there** is turned on, it copies your week and your limits to the new place. While it's off, both places use the first week, and the second is kept. That's still saved, goes in links, and counts as part of your plan.
- With two weeks, nothing that you enter, try or keep for one place changes the other's week, minutes, suggestion or trial. The aim, which is all year or winter, is always shared.
- A place's buttons, chart and hourglass act on its own week, whichever you're editing. The forms, the slider and **Use the usual hours** act on the one that you're editing.
- Turning the switch on shows the new place's week. Whose week you're editing isn't saved, so a reload shows your present one.
- The headline says how much of the difference is the place's, and how much is the new week's. The place's part is what it would say if you took your present week there, with any trial on it. The new week's part is the rest.
- Warnings only name a place if there are two weeks. If both places have one name, the forms and warnings mark them "(now)" and "(new)".

### The suggested shift

- A shift moves every workday, with its break and travel. You say how far it may go each way, up to 4 hours, and each place is told the one that rescues the most sun, all year or in winter.
- Only quarter-hour shifts are weighed, so you may be told to keep your hours when ten minutes earlier would rescue some sun. Of two that gain the same, the smaller move wins, and if they move as far, the earlier.
- If your hours overlap sleep, the page suggests the best shift that clears it, even if that costs sun, or says that there's none.
- Point at the chart's bars, or use the left and right keys there, to read what each shift would gain. One that's both past your limits and into sleep is marked as overlapping sleep.

### Trying a shift

- Press **Try it** or a bar, drag the blind, or use the slider. With one week, the trial is in both places.
- Asking for a shift that isn't allowed gives the nearest that is, or your usual hours if that's in the other direction. The slider's arrow keys go to the next allowed shift, or to your usual hours if those come first.
- A trial isn't saved unless you keep it. It ends when its own week's hours change or its limits rule it out, in any tab. Turning the switch for a second week either way ends all trials.
- The bar that you press stays where it is on the screen as a trial begins, changes or ends, and so does **Try it**. If the words above take more lines or fewer, the page scrolls by as much.

### Keeping a shift

- A place has **Make these my hours** while a shift is being tried on it. The button's row names that shift, and has a hint when there's none.
- The button ends the trial, and moves the times of work and break by the shift, as if you'd typed them. That goes for the usual times and any day's own, even on a day that's switched off. A day's own hours stay its own, even if they match the usual ones, and a day with no break still has none.
- It never changes your sleep, workdays, travel, aim or places, or a second week that's switched off.
- Your limits still mean the same times on the clock, so keeping 1 h later takes 1 h from "Later by up to" and adds it to "Earlier by up to". Neither goes above 4 h.
- It's an edit like any other, with no question and no Undo.
- You get the week that you tried, or nothing changes. Workdays never move, so the button is disabled if the shift takes any workday's start across midnight. A warning under the chart names those days, and says to enter the hours and their days by hand. Such a shift is still suggested and tried. Days off and empty work don't stop a shift, and 00:00 belongs to the day that it begins.

### Reading a day, and the table

- Point at a day, or use the up and down keys, to read its sunrise, sunset and free sun. On a touch screen, tap a day, and tap outside the hourglasses to clear the reading. Reading a day never starts, changes or ends a trial.
- A press on an hourglass only reads its day, unless it gets more than 8 pixels from where it began, or 3 with a mouse. From then on it's a drag, even if it comes back. A pen counts as a finger.
- On a narrow screen, the table has Free in daylight beside the month, and scrolls sideways for the rest.

### Typing in a field

- Times and numbers count as you type them, so a button that's enabled works at the first press afterwards, and uses what you typed. Typing 75 passes through 7, so any typing may end a trial.
- A latitude, a longitude or a travel time that isn't in its range stays in its field, with the range under it. The plan goes back to the value that it had before you began typing.
- A time that's left half empty is put back, with a message under its field if that's still showing.
- Either message goes when the plan next changes, if not before.

### Saving, links and starting over

- Each edit is saved in the browser, and goes in any link that you then copy. An edit to a link's plan isn't saved.
- **Save it in place of mine** asks first, unless your plan is the example or is the one that's shown. It names your own plan's places, even if another tab changes them meanwhile, and says if that has a second week. Back or Forward closes the question, and saves nothing.
- If your saved plan can't be read, the example stands in for it, and the page says so until a plan is saved. The unread text is then kept in the browser's storage, as "plan.unread", so a link's plan replaces it without a question.
- **Start over** can be undone for ten seconds, or until the plan changes in any tab, you reload, or you go between a link's plan and your own.

## Limits

- A broken link shows your own plan, and edits there are saved.
- Start over asks nothing, and a reload loses its Undo.
- Typing in a number field can withdraw Start over's Undo, even if the text is refused.
- In the untouched example, Start over stays disabled while an hour is a lone 0.
- A typed city has to be picked, and Enter in an empty field picks the first.
- With two weeks in one city, the table's tabs have the same name.
- Done puts back a half-empty time without a message.
- Your own dates for clock changes are cut short at 360 pixels wide.
- On a phone, a drag that begins a trial can move the hourglass by a line.
- Touch has only been tried by emulation.
- High contrast hides the charts' bars.

## The code

| In site/src | |
|-|-|
| rules/ | The sun, the clocks, the hours, the counting and the advice, with no vars or views |
| state.stet, trial.stet, outlook.stet | What the page knows, the trial on a week, and what's worked out for each place |
| picture/ | Painting on the canvases |
| views/, words.stet | The markup with its styles, and the wording of dates and amounts |
| testing/ | What the page tests share: a mouse or a finger, the controls, the figures, the pictures and some plans |

A file's tests are beside it. A subject that spans several files has its tests at the top of site/src, as in keeping.tests and links.tests.

The code gives each of these words one meaning.

| Word | What it is |
|-|-|
| schedule | The hours as they were entered. Keeping a shift makes it `retyped` |
| week | A schedule, with its limits |
| routine | The blocks of sleep and work that a schedule comes to. Trying a shift makes it `shifted` |
| candidate | A shift that might be suggested, which is a bar of the chart. Its `standing` says whether it's allowed |
| trial | The shift that's being tried |
| outlook | All that's worked out for a year in one place |

The page uses Stet's look, icons, combobox, dialog, tabs, toasts, tooltips and data table. It leaves out three parts that might have fitted:

- The range slider's two thumbs could choose limits that leave out the usual hours.
- extra/undo isn't needed, since only Start over has an Undo, and a toast does that.
- A tooltip wouldn't suit a day's reading, which follows the pointer and shows on both hourglasses at once.
