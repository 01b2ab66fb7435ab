// What the page knows, and the only ways to change it.
import time
import ./outlook { outlook }
import ./rules/calendar { Calendar }
import ./rules/plan { Plan }

pub var calendar = Calendar { year: time.date(Clock.now()).year }

pub live plan = Plan.example()
pub live routine = @plan.schedule.routine()
pub live here = outlook(@plan, :here, @calendar, @routine)
pub live there = outlook(@plan, :there, @calendar, @routine)
