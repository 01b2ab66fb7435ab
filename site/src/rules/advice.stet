// Weighs each shift of the workday, a quarter of an hour apart, to see which frees the most sun.
import json { Json }
import ./almanac { Almanac }
import ./calendar { Period, minutes_per_week }
import ./meter { Meter, true_count }
import ./routine { Routine, WeekMinute, work_moves_whole }
import ./schedule { Schedule }

pub const step = 15
pub const furthest = 240

pub type Shift = Int where -furthest <= it <= furthest
pub type Leeway = Int where 0 <= it <= furthest and it % step == 0

// How many minutes the workday may move in each direction.
pub data Limits is Json { earlier: Leeway, later: Leeway }

pub fn Limits.allow(self, shift: Int) -> Bool { -@earlier <= shift <= @later and shift % step == 0 }

// The same limits, measured from hours that have moved by `shift`.
pub fn Limits.after(self, shift: Int) -> Limits {
  proved require @allow(shift)

  // They allow just the times on the clock that they did, of those that are now within four hours.
  claim every further in -furthest..=furthest { result.allow(further) == @allow(shift + further) }

  Limits { earlier: min(@earlier + shift, furthest), later: min(@later - shift, furthest) }
}

fn all_shifts() -> List<Int> {
  claim result.size == 33 and every i in 0..33 { result[i] == 15 * i - 240 }
  claim every shift in -furthest..=furthest {
    if shift % step == 0 { result.has(shift) }
  }

  List.filled_by(2 * furthest / step + 1, i => i * step - furthest)
}

pub type Standing = possible | past_limits | overlaps_sleep

spec fn is_possible(routine: Routine, limits: Limits, shift: Int) -> Bool {
  -limits.earlier <= shift <= limits.later
    and shift % step == 0
    and not routine.shifted(shift).has_clash()
}

// A shift that's both past the limits and into sleep is said to overlap sleep, since wider limits
// wouldn't help.
spec fn Standing.is_true_of(self, routine: Routine, limits: Limits, shift: Int) -> Bool {
  (self == :possible) == is_possible(routine, limits, shift)
    and (self == :overlaps_sleep) == routine.shifted(shift).has_clash()
}

pub fn standing(routine: Routine, limits: Limits, shift: Int) -> Standing {
  claim result.is_true_of(routine, limits, shift)

  if routine.shifted(shift).has_clash() { return :overlaps_sleep }
  if limits.allow(shift) { :possible } else { :past_limits }
}

// A shift that might be suggested, which is one bar of the chart. `gain` is in sunny minutes, and
// is negative for a shift that loses some.
pub data Candidate { shift: Int, standing: Standing, gain: Int }

// `best` is none if every shift within the limits overlaps sleep, even that of no minutes at all.
pub data Advice { candidates: List<Candidate>, best: Candidate? }

spec fn true_gain(almanac: Almanac, routine: Routine, period: Period, shift: Int) -> Int {
  true_count(almanac, routine.shifted(shift), period, :sunny)
    - true_count(almanac, routine, period, :sunny)
}

pub fn Advice.new(almanac: Almanac, routine: Routine, limits: Limits, period: Period) -> Advice {
  // The chart has each quarter of an hour once, in order, from four hours earlier to four later.
  claim result.candidates.size == 33
    and every i in 0..33 { result.candidates[i].shift == 15 * i - 240 }
  claim every candidate in result.candidates {
    candidate.standing.is_true_of(routine, limits, candidate.shift)
  }

  claim if result.best is some(best) { result.candidates.has(best) and best.standing == :possible }
  claim every candidate in result.candidates {
    candidate.gain == true_gain(almanac, routine, period, candidate.shift)
  }

  // The suggestion does no harm, and gains what it says.
  claim if result.best is some(best) {
    moved = routine.shifted(best.shift)
    -limits.earlier <= best.shift <= limits.later
      and moved.work.size == routine.work.size
      and every i in 0..routine.work.size { moved.work[i].length == routine.work[i].length }
      and moved.sleep == routine.sleep
      and every minute in 0..minutes_per_week {
        not (moved.is_working(minute) and routine.is_asleep(minute))
      }
      and best.gain == true_gain(almanac, routine, period, best.shift)
  }

  // No possible shift gains more, or gains as much with a smaller move.
  claim every shift in -furthest..=furthest {
    if is_possible(routine, limits, shift) {
      gain = true_gain(almanac, routine, period, shift)
      result.best is some(best)
        and (gain < best.gain or gain == best.gain and best.shift.abs() <= shift.abs())
    }
  }

  // Of two that gain the same and move as far, the earlier wins.
  claim if result.best is some(best)
      and best.shift > 0
      and is_possible(routine, limits, -best.shift) {
    true_gain(almanac, routine, period, -best.shift) < best.gain
  }

  // Someone whose hours are clear of sleep is never told to move them for nothing, or for a loss.
  claim if not routine.has_clash() {
    result.best is some(best) and (best.gain > 0 or best.shift == 0 and best.gain == 0)
  }

  usual = Meter(routine, :sunny).count(almanac, period)
  candidates = all_shifts().map(shift => Candidate {
    shift,
    standing: standing(routine, limits, shift),
    gain: Meter(routine.shifted(shift), :sunny).count(almanac, period) - usual,
  })

  chosen = best_of(candidates)

  // The middle one is the usual hours, and each shift's opposite is as far to its other side.
  prove routine.shifted(0) == routine
  prove candidates[16].shift == 0 and candidates[16].gain == 0
  prove if chosen is some(best) { candidates[16 - best.shift / step].shift == -best.shift }
  Advice { best: chosen, candidates }
}

// From the form to the suggestion: no minute of the work or travel that someone entered is moved
// into the sleep that they entered.
pub proof fn nobody_is_woken(
  almanac: Almanac,
  schedule: Schedule,
  limits: Limits,
  period: Period,
  minute: WeekMinute,
) {
  spec suggested = Advice(almanac, schedule.routine(), limits, period).best
  claim if suggested is some(best) and schedule.is_working(minute) {
    not schedule.is_asleep((minute + best.shift).floor_mod(minutes_per_week))
  }

  if suggested is some(best) { work_moves_whole(schedule.routine(), best.shift, minute) }
}

fn Candidate.beats(self, other: Candidate) -> Bool {
  if @gain != other.gain { return @gain > other.gain }
  if @shift.abs() != other.shift.abs() { return @shift.abs() < other.shift.abs() }
  @shift < other.shift
}

fn best_of(candidates: [Candidate]) -> Candidate? {
  claim if result is some(best) { candidates.has(best) and best.standing == :possible }
  claim every candidate in candidates {
    if candidate.standing == :possible { result is some(best) and not candidate.beats(best) }
  }

  candidates
    .filter(candidate => candidate.standing == :possible)
    .min_by(candidate => (-candidate.gain, candidate.shift.abs(), candidate.shift))
}

// The possible shift that's closest to the one that someone has asked for, or else 0.
pub fn nearest_possible(routine: Routine, limits: Limits, wanted: Shift) -> Int {
  claim result == 0 or is_possible(routine, limits, result)
  claim if is_possible(routine, limits, wanted) { result == wanted }

  // No possible shift is nearer, or as near and earlier.
  claim every shift in -furthest..=furthest {
    if is_possible(routine, limits, shift) {
      (miss, other_miss) = ((result - wanted).abs(), (shift - wanted).abs())
      is_possible(routine, limits, result)
        and (miss < other_miss or miss == other_miss and result <= shift)
    }
  }

  possible = all_shifts().filter(shift => standing(routine, limits, shift) == :possible)

  prove if wanted % step == 0 { all_shifts()[16 + wanted / step] == wanted }
  possible.min_by(shift => ((shift - wanted).abs(), shift)) else 0
}

// The next shift in one direction that's possible or is the usual hours, or else `from` itself.
pub fn next_stop(routine: Routine, limits: Limits, from: Int, is_later: Bool) -> Int {
  claim result == from or result == 0 or is_possible(routine, limits, result)
  claim if is_later { result >= from } else { result <= from }

  // It never sticks, and never skips one.
  claim every shift in -furthest..=furthest {
    if shift == 0 or is_possible(routine, limits, shift) {
      if is_later {
        shift <= from or from < result <= shift
      } else {
        shift >= from or shift <= result < from
      }
    }
  }

  stops = all_shifts().filter(shift => shift == 0 or standing(routine, limits, shift) == :possible)
  if is_later {
    stops.filter(shift => shift > from).min() else from
  } else {
    stops.filter(shift => shift < from).max() else from
  }
}
