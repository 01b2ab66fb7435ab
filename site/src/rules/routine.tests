// Asleep from 23:00 on Sunday to 07:00 on Monday, and then at work from 09:00 to 17:00.
const monday = Routine { sleep: [Block.at(-60, 480)], work: [Block.at(540, 480)] }

test "Sunday night's sleep wraps round to Monday morning" {
  activities = monday.activities()
  expect [10_019, 10_020, 0, 419, 420].map(minute => activities[minute])
    == [:free, :asleep, :asleep, :asleep, :free]
  expect [539, 540, 1019, 1020].map(minute => activities[minute]) == [:free, :busy, :busy, :free]
}

test "work may begin as sleep ends, and not a minute before" {
  expect not monday.shifted(-120).has_clash()
  expect monday.shifted(-121).has_clash()
}

test "work that overlaps sleep is counted as sleep" {
  activities = monday.shifted(-150).activities()
  expect activities.count(it => it == :asleep) == 480
  expect activities.count(it => it == :busy) == 450
}

test "a shift that's clear of sleep leaves as many busy minutes as there were" (
  routine: Routine,
  shift: i16,
) {
  moved = routine.shifted(shift)
  busy = Routine { ..routine, sleep: [] }.activities().count(it => it == :busy)
  expect (moved.activities().count(it => it == :busy) == busy) == not moved.has_clash()
}
