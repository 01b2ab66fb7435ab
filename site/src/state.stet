// What the page knows, and the only ways to change it.
import json
import locale
import router
import storage
import time
import ./outlook { outlook }
import ./rules/advice
import ./rules/calendar { Calendar }
import ./rules/place { Place }
import ./rules/plan { Plan, Side, Week }
import ./rules/schedule { Schedule }
import ./trial { trial }

// A device that doesn't know its zone goes by UTC.
fn today() -> time.Date { locale.local_date(Clock.now()) else time.date(Clock.now()) }

pub var calendar = Calendar { year: today().year }
var chosen_side = Side.here

// A plan from a link is kept apart, so that playing with a friend's doesn't overwrite one's own.
var edited_link: Plan? = none
live linked_plan = json.try_decode<Plan>(router.query("plan") else "")
live own_plan = storage.slot("plan", Plan.example())

pub live saved_plan = @own_plan.value
pub live has_link = router.query("plan") is not none
pub live is_visiting = @linked_plan is not none

// A change that couldn't be saved leaves the unread text there, though the example has gone.
pub live shows_stand_in =
  @own_plan.is_unreadable and not @is_visiting and @saved_plan == Plan.example()

pub live plan: Plan = if @linked_plan is some(linked) {
  @edited_link else linked
} else {
  @saved_plan
}

pub live has_two_weeks = @plan.has_two_weeks()

// Whose week the forms show.
pub live edited_side: Side = if @has_two_weeks { @chosen_side } else { :here }
pub live edited_schedule = @plan.week(@edited_side).schedule

live first_trial = trial(@plan.week(:here), @is_visiting, @has_two_weeks)
live second_trial = trial(@plan.week(:there), @is_visiting, @has_two_weeks)

// With one week, both places share the first trial.
fn has_second_trial(side: Side) -> Bool { side == :there and @has_two_weeks }

pub fn shift_in(side: Side) -> Int {
  if has_second_trial(side) { @second_trial.shift } else { @first_trial.shift }
}

pub live here = outlook(@plan, :here, @calendar, @first_trial.usual, shift_in(:here))
pub live there = outlook(@plan, :there, @calendar, @second_trial.usual, shift_in(:there))

// Whatever is clicked, dragged or changed, a shift that's shown is allowed and clear of sleep.
tested claim Side.all.all(side => {
  (week, shift) = (@plan.week(side), shift_in(side))
  shift == 0
    or (-week.limits.earlier <= shift <= week.limits.later
      and not week.schedule.routine().shifted(shift).has_clash())
})

// A jar could just hold all the free minutes of the freest month in either place.
pub live jar_size =
  max((@here.ledger.months + @there.ledger.months).map(month => month.free()).max() else 0, 1)

pub fn change(make_change: pure fn(edit Plan)) {
  var changed = copy @plan
  make_change(edit changed)
  if @is_visiting { @edited_link = changed } else { @own_plan.set(changed) }
}

pub fn change_place(side: Side, make_change: pure fn(edit Place)) {
  change(it => make_change(edit it.place(side)))
}

pub fn change_week(side: Side, make_change: pure fn(edit Week)) {
  var week = @plan.week(side)
  make_change(edit week)
  change(it => it.set_week(side, week))
}

pub fn change_edited_schedule(make_change: pure fn(edit Schedule)) {
  change_week(@edited_side, it => make_change(edit it.schedule))
}

pub fn choose_side(side: Side) { @chosen_side = side }

// Someone who says that their week would be different there goes on to say how.
pub fn switch_second_week(is_on: Bool) {
  change(it => it.switch_second_week(is_on))
  @chosen_side = if is_on { :there } else { :here }
}

pub fn try_shift(side: Side, wanted: Int) {
  if has_second_trial(side) { @second_trial.move_to(wanted) } else { @first_trial.move_to(wanted) }
}

pub fn try_next_shift(side: Side, is_later: Bool) {
  week = @plan.week(side)
  try_shift(side, advice.next_stop(week.schedule.routine(), week.limits, shift_in(side), is_later))
}

// The trial ends here and now, so that the new hours are never shown with the shift on top.
pub fn keep_shift(side: Side) {
  shift = shift_in(side)
  try_shift(side, 0)
  change(it => it.keep_shift(side, shift))
}

pub fn would_lose_own_plan() -> Bool {
  // A tab that was frozen may have missed another's save.
  @own_plan.read_again()
  @saved_plan != Plan.example() and @saved_plan != @plan
}

pub fn keep_linked_plan() {
  @own_plan.set(copy @plan)
  leave_link()
}

pub fn leave_link() {
  @edited_link = none
  router.replace("?")
}
