# The Daylight You Get

A page for someone who's thinking of moving north. It wraps this year's sunlight around your week, in two places, and shows how much of it you'd be free to enjoy.

Each year is an hourglass of light, with the clock running across it and the days running down. Sleep is a curtain over it, and work is a blind. What gets through pours into a jar for each month.

- Pick two cities, or open the line under one to set its coordinates and clock changes.
- Set your sleep, work and travel, and a break if you have one. Any day can have hours of its own, and its own break or none.
- Turn on **My week would be different there** to give the new place its own week, limits and tried shift. The headline then says how much of the difference is the place's, and how much is the new week's.
- Say how far the workday may move. Each place is told the shift that rescues the most sun, all year or in winter. Press **Try it**, or drag the blind, and then **Make these my hours** if you like it. Point at the chart's bars, or use the left and right keys there, to read what each shift would gain.
- Point at a day, or use the up and down keys, to read its sunrise, sunset and free sun. On a touch screen, tap a day, and tap outside the hourglasses to clear the reading. Reading a day never starts, changes or ends a trial.

Your plan is saved in the browser, and **Copy a link** puts it in a link for a friend.

It's written in Stet, whose pages are experimental, and it has only been tried in Chromium. Running it needs Node 22.15 or later, and its page tests need Chromium.

    stet run --watch    # serves it, and prints its address
    stet test           # runs the tests
    stet prove          # proves the claims
    stet release        # writes the site to site/dist

## Breaks, and a week for each place

- A break applies to a workday if it begins after that day's work begins and ends before it ends, even past midnight. Otherwise that day gets none, and a warning names it. Equal times mean no break, and no warning.
- A break is free time, with no extra travel, unless sleep or another day's work or travel covers it. Sleeping in one isn't an overlap. A shift moves it with the work.
- The first time that the switch is turned on, it copies your week and your limits to the new place. While it's off, both places use the first week, and the second is kept. It's still saved, goes in links, and counts as part of your plan. The aim is always shared.
- With two weeks, nothing that you enter or try for one place changes the other's minutes, suggestion or tried shift. Try it, the chart and a drag move their own place, and the slider moves the week that you're editing. Turning the switch either way ends all trials.
- The place's part of the headline is what it would say if you took your present week there, with any shift that's being tried on it. The new week's part is the rest.
- The headline gives both places' longest runs of days with no free sun if the new place's is 7 or more, and is the longer.

## Keeping a shift

- While a shift is being tried on a place, its suggestion has **Make these my hours**. With one week, both places have it.
- That moves the times of the week's work and break by the shift, as if you'd typed them: the usual ones and any day's own, even on a day that's switched off. A day with no break still has none. The trial ends.
- Your limits still mean the same times on the clock, so keeping 1 h later takes 1 h from "Later by up to" and adds it to "Earlier by up to". Neither goes above 4 h.
- It's saved and goes in links like any other edit, with no question and no Undo. In a link's plan it isn't saved.
- It never changes your sleep, workdays, travel, aim or places. With two weeks it changes its own place's, whichever you're editing, and never the other's week or trial, or a second week that's switched off.
- You get the week that you tried, minute for minute, or nothing changes. Workdays never move, so if a shift takes any workday's start across midnight, the button is disabled. The page names those days, and says to enter the hours and their days by hand. Such a shift is still suggested and tried.
- Days off and empty work don't stop a shift, and 00:00 belongs to the day that it begins.

## Choices where the brief is silent

- Daylight means that the sun's top edge is above a flat horizon, halfway through a minute. Twilight counts as dark, and there's no weather.
- The year is the current one on your device. It's drawn from July round to June in the north, and from January in the south, so that winter is always the waist. Both hourglasses show that one calendar year, so a northern one joins its December to its January, and the week at the waist isn't a real one. Winter is November to January, or May to July.
- A routine follows the clock. The hour that's skipped in spring isn't counted, and the one that repeats in autumn is counted both times.
- A workday's length is by the clock, as a roster's is, even across a clock change. So someone in Lisbon who works 16:00 to midnight, Saturdays too, may be told to start 2 hours later, though that makes one October shift a real hour longer, and one in March an hour shorter.
- Your own dates for clock changes take effect at 02:00 standard time. The cities' clocks are those of 2027, and will go stale as laws change.
- A day's sleep is the one that ends on it, and its work is the one that begins on it. Travel is busy time, moves with work, and may begin the evening before. A day that's switched off keeps its own hours of work for when it's switched on again.
- Hours that begin and end at the same time are empty, so 08:00 to 08:00 is no work. The page warns you of each workday like that, and says to enter a 24-hour shift by ending it a minute earlier. Days off and empty sleep get no warning.
- Ticking Break gives 12:00 to 13:00, or in Day by day the usual break if there is one. A day that's set to what's usual follows the usual again, even if that's no break. A workday with empty work has no room for a break, so it gets both warnings.
- Turning the switch on shows the new place's week, and a reload shows your present one. Whose week you're editing isn't saved. If both places have one name, the forms and warnings mark them "(now)" and "(new)". With one week, warnings name no place.
- If the hours that you enter overlap, the page warns you and counts those minutes as sleep. It then suggests the best shift that clears sleep, even if that costs sun, or says that there's none.
- Only quarter-hour shifts are tried, up to 4 hours each way, so you may be told to keep your hours when ten minutes earlier would rescue some sun. Of two that gain the same, the smaller move wins, and if they move as far, the earlier. One shift moves every workday. With one week, trying one moves it in both places. A trial isn't saved unless you keep it, and ends when its own week's hours change or its limits rule it out, in any tab.
- When a shift is kept, a day's own hours stay its own, even if they match the usual ones. The button's row names the shift that's being tried, and has a hint when there's none.
- The bar that you press stays where it is on the screen as a trial begins, changes or ends, and so does Try it. The warning about midnight goes under the chart, and if the words above it take more lines or fewer, the page scrolls by as much.
- A press on an hourglass only reads its day, unless it gets more than 8 pixels from where it began, or 3 with a mouse. From then on it's a drag, even if it comes back. A pen counts as a finger.
- A shift that's both past your limits and into sleep is marked as overlapping sleep. Asking for one that isn't allowed gives the nearest that is, or your usual hours if that's in the other direction. The slider's arrow keys go to the next allowed shift, or to your usual hours if those come first.
- **Save it in place of mine** asks first, and names your own plan's places, even if another tab changes them meanwhile, and says if it has a second week. It doesn't ask if your plan is the example, or is the one that's shown. Back or Forward closes the question, and saves nothing.
- **Use the usual hours** asks first, and names the days that would lose their own hours or break, even a day that's switched off, and even if another tab changes them meanwhile. Declining or Escape changes nothing, and either answer leaves Day by day open. With two weeks, it only changes the one that you're editing.
- If your saved plan can't be read, the example stands in for it, and the page says so until a plan is saved. The unread text is then kept in the browser's storage, as "plan.unread", so a link's plan replaces it without a question.
- Times and numbers count as you type them, so a button that's enabled works at the first press afterwards, and uses what you typed. Typing 75 passes through 7, so any typing may end a trial.
- A latitude, a longitude or a travel time that isn't in its range stays in its field, with the range under it, and the plan goes back to the value that it had before you began typing. A time that's left half empty is put back, with a message under its field if that's still showing. Either message goes when the plan next changes, if not before.
- On a narrow screen, the table has Free in daylight beside the month, and scrolls sideways for the rest.
- Start over can be undone for ten seconds, or until the plan changes in any tab, you reload, or you go between a link's plan and your own.
- A run of sunless days is counted from a day in this year, and carries on into the next, for up to a year. So it can be longer than this year's count of them.

## Limits

- A broken link shows your own plan, and edits there are saved.
- Start over asks nothing, and a reload loses its Undo.
- A typed city has to be picked, and Enter in an empty field picks the first.
- With two weeks in one city, the table's tabs have the same name.
- Done puts back a half-empty time without a message.
- Your own dates for clock changes are cut short at 360 pixels wide.
- High contrast hides the charts' bars.
- Touch has only been tried by emulation.
- On a phone, a drag that begins a trial can move the hourglass by a line.
- In the untouched example, Start over stays disabled while an hour is a lone 0.
- Typing in a number field can withdraw Start over's Undo, even if the text is refused.

## Its rules, and how they're checked

The proofs are in site/src/rules, apart from one in picture/frame.stet and two in app.stet. They cover every input, and most say nothing of a call that panics. They start from the hours in a plan, the clock's reading and which minutes are light, and stop at the values that the views are given.

**The week is the one that you entered.** It's proved that a minute of the week is sleep, or work and travel, just when your hours and breaks say so, even across midnight or the end of Sunday. A day off has no work of its own. The days that are said to overlap sleep are just those that do, the days that are said to count as no work are just the workdays that get none, and setting one day's hours or break changes nothing else (schedule.stet).

**A break frees only its own minutes.** It's proved that adding breaks to a week only turns busy minutes into free ones, and only while the clock is in the break of a day that would have been at work. The days that are said to get no break are just the workdays whose work has no room for theirs (schedule.stet).

**Each place keeps its own week.** It's proved that with two weeks, setting one place's hours and limits leaves the other's as they were. The switch copies the first week only if there's no second, and never changes either, and editing with the switch off leaves the second alone (plan.stet). That one place's trial leaves the other alone is only tested.

**The headline's two parts add up.** It's proved that the place's part is what the move would gain or cost with your present week, in whole hours, and that the two parts add up to the difference between the places' rounded totals. A place or a week that's the same gets no part (difference.stet).

**Each minute is counted once.** It's proved that each figure for a day, a month or the year equals a plain count of its minutes as asleep, busy, free in daylight or free in darkness, and that the year's four figures add up to all its minutes, whatever the clocks do (meter.stet, tally.stet). Each day is in one month and has one row, each month has one jar, winter is its three months, and a clock is always on standard time or an hour ahead (calendar.stet, frame.stet, plan.stet, clocks.stet).

**No longer run of sunless days is missed.** It's proved that there's a run as long as the one that's given, and that none that begins this year is longer, counting up to a year. Next year's first day of free sun, which ends a run that passes New Year, is proved too (tally.stet, place.stet).

**No sunrise is invented.** Given which minutes are light, it's proved that a day's sunrises and sunsets are just the minutes at which the light changes, each once and in the order that they happen. One in the year's very first minute is left out, since there's no minute before it to compare. A day is called a polar day just when it has none of those and all its minutes are light, and a polar night just when it has none and all are dark (sky.stet).

**A suggested shift keeps the length of the workday and its break, and never overlaps sleep.** It's proved that it keeps both lengths by the clock, moves them together, and moves no minute of the work or travel that you entered into the sleep that you entered. It's within your limits, and gains the minutes that it says. If any quarter-hour shift is possible then one is suggested, and no other gains more, or as much with a smaller move, or with an equal move that's earlier. If your hours are clear of sleep, you're only told to move them for a gain (advice.stet, routine.stet, schedule.stet).

**Keeping a shift gives the week that you tried, or changes nothing.** It's proved that after keeping any shift, either the plan is as it was, or each minute of the week is sleep, work or free just as in the trial. A shift that can be tried is refused just when it takes a workday's start across midnight, and the days that are said to cross are just those that do (plan.stet, schedule.stet).

**Keeping a shift changes only its own week's times and limits.** It's proved that it moves each time of work and break by the shift, and leaves sleep, workdays, travel, the aim, both places and the other week as they were. The new limits allow the same times on the clock, up to 4 hours each way. That the kept week is clear of sleep is checked on every press, and it's proved that nothing changes if it isn't (plan.stet, schedule.stet, advice.stet).

**Every shift is tried.** It's proved that the chart is given each quarter of an hour from 4 hours earlier to 4 later, once and in order, with its true gain, and rightly marked as allowed, past your limits or overlapping sleep. The search that a drag or the slider uses finds the nearest allowed shift, or the earlier of two, and the one that the arrow keys use never sticks or skips one (advice.stet).

**A link's plan doesn't replace yours without your say.** It's proved that **Save it in place of mine** only saves after a yes to a question, or after a check has found that nothing would be lost (app.stet). That check, what the question says, and that nothing else saves a link's plan are only tested.

**Use the usual hours doesn't wipe your days without your say.** It's proved that it only wipes them after a yes to a question, and that the list of days for that question is just those that would lose something (app.stet, schedule.stet). What the question says, and which week it wipes, are only tested.

**These are only tested:**

- Where the sun is, and so which minutes are light. Its height is compared with Meeus's longer formulas in every city, and at generated places and offsets from 2000 to 2100, to what's 0.01° at the horizon. Sample sunrises and sunsets in four cities are within a minute of NOAA's formulas, and Tromsø's polar night has the same dates.
- The calendar's dates and weekdays, and when the clocks change. Every city's clocks are compared with the tz database from 2027 to 2037.
- Where the cities are. 66 are within 0.15° of where the tz database puts them. For the other 41, it's only checked that their coordinates suit their clocks.
- That the fields store what you type, explain what they refuse and show what a link has, and that the first press of a button after typing works.
- That the page gives the rules the right place, week and shift, from the forms, for the headline and when a shift is kept.
- That reading a day leaves a trial alone, and where a press becomes a drag.
- That the chart stays put when it's pressed.
- When **Make these my hours** shows, and that it ends its own trial alone.
- That a shift that's being tried is within its own week's limits and clear of its sleep. The page asks the proved rule again whenever the plan changes, and a `tested claim` in state.stet checks the result after each event of a page test.
- That neither a link nor an Undo replaces your plan unasked, even with two tabs, or Back and Forward, and that you're told of a saved plan that can't be read.
- The number of sunless days, the share of the daylight that's yours, when the headline gives the longest runs, and whether a suggestion names a new start time.
- All that's drawn, written, saved or shared, and that older links and saved plans open. Page tests read back the figures, and sample the canvases' pixels.

**This is checked as the page runs:** that each time, limit, coordinate and offset from a field, a link or storage is in its range.

## The code

| In site/src | |
|-|-|
| rules/ | The sun, the clocks, the routine, the counting and the advice, with no vars or views |
| state.stet, trial.stet, outlook.stet | What the page knows, the shift that's being tried on a week, and what it works out for each place |
| picture/ | Painting on the canvases |
| views/, words.stet | The markup with its styles, and the wording of dates and amounts |

It uses Stet's look, icons, combobox, dialog, tabs, toasts, tooltips and data table. It leaves out three parts that might have fitted:

- The range slider, since its two thumbs could choose limits that leave out the usual hours.
- extra/undo, since only Start over has an Undo, and a toast does that.
- Tooltips for a day's reading, since that follows the pointer and shows on both hourglasses at once.
