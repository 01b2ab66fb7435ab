// What the page knows, and the only ways to change it.
import json
import locale
import router
import storage
import time
import ./outlook { outlook }
import ./rules/advice { furthest, step }
import ./rules/calendar { Calendar }
import ./rules/place { Place }
import ./rules/plan { Plan, Side }

// A device that doesn't know its zone goes by UTC.
fn today() -> time.Date { locale.local_date(Clock.now()) else time.date(Clock.now()) }

pub var calendar = Calendar { year: today().year }
var tried_shift = 0

// A plan from a link is kept apart, so that playing with a friend's doesn't overwrite one's own.
var edited_link: Plan? = none
live linked_plan = json.try_decode<Plan>(router.query("plan") else "")
live own_plan = storage.slot("plan", Plan.example())

pub live saved_plan = @own_plan.value
pub live has_link = router.query("plan") is not none
pub live is_visiting = @linked_plan is not none

// A change that couldn't be saved leaves the unread text there, though the example has gone.
pub live shows_stand_in =
  @own_plan.is_unreadable and not @is_visiting and @saved_plan == Plan.example()

pub live plan: Plan = if @linked_plan is some(linked) {
  @edited_link else linked
} else {
  @saved_plan
}

live usual = @plan.schedule.routine()

// The shift that's being tried, in both places. It leaves the plan's own hours as they are.
pub live shift = if advice.verdict(@usual, @plan.limits, @tried_shift) == :possible {
  @tried_shift
} else {
  0
}

pub live routine = @usual.shifted(@shift)

// Whatever is clicked, dragged or changed, a shift that's shown is allowed and clear of sleep.
tested claim @shift == 0
  or (-@plan.limits.earlier <= @shift <= @plan.limits.later and not @routine.has_clash())

// A trial ends if the hours that it moved have changed, or if it's no longer allowed. Another tab
// can do that too, and so can Back or Forward.
task end_trial_of_old_hours {
  restart on @usual, @is_visiting

  @tried_shift = 0
}

task end_refused_trial {
  restart on @shift

  @tried_shift = @shift
}

pub live here = outlook(@plan, :here, @calendar, @usual, @shift)
pub live there = outlook(@plan, :there, @calendar, @usual, @shift)

// A jar could just hold all the free minutes of the freest month in either place.
pub live jar_size =
  max((@here.ledger.months + @there.ledger.months).map(month => month.free()).max() else 0, 1)

pub fn change(make_change: pure fn(edit Plan)) {
  var changed = copy @plan
  make_change(edit changed)
  if @is_visiting { @edited_link = changed } else { @own_plan.set(changed) }
}

pub fn change_place(side: Side, make_change: pure fn(edit Place)) {
  change(it => make_change(edit it.place(side)))
}

pub fn try_shift(wanted: Int) {
  if @usual.work.is_empty() { return }

  nearest = advice.nearest_possible(@usual, @plan.limits, wanted.clamp(-furthest, furthest))

  // If the usual hours overlap sleep, every possible shift may be to one side of them. Asking for
  // the other side then goes back to the usual hours.
  @tried_shift = if nearest * wanted > 0 { nearest } else { 0 }
}

pub fn try_next_shift(is_later: Bool) {
  try_shift(advice.next_stop(@usual, @plan.limits, @shift, is_later))
}

pub fn would_lose_own_plan() -> Bool {
  // A tab that was frozen may have missed another's save.
  @own_plan.read_again()
  @saved_plan != Plan.example() and @saved_plan != @plan
}

pub fn keep_linked_plan() {
  @own_plan.set(copy @plan)
  leave_link()
}

pub fn leave_link() {
  @edited_link = none
  router.replace("?")
}
