// What the page knows, and the only ways to change it.
import time
import ./outlook { outlook }
import ./rules/calendar { Calendar }
import ./rules/place { Place }
import ./rules/plan { Plan, Side }

pub var calendar = Calendar { year: time.date(Clock.now()).year }
pub var plan = Plan.example()

pub live routine = @plan.schedule.routine()
pub live here = outlook(@plan, :here, @calendar, @routine)
pub live there = outlook(@plan, :there, @calendar, @routine)

pub fn change(make_change: pure fn(edit Plan)) { make_change(edit @plan) }

pub fn change_place(side: Side, make_change: pure fn(edit Place)) {
  change(it => make_change(edit it.place(side)))
}
