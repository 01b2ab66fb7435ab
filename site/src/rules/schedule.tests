// What the tests of schedule.stet's parts share.
import ./routine { Activity }

const monday = 0
const friday = 4
const saturday = 5
const sunday = 6

fn doing(schedule: Schedule, day: Int, hour: Int, minute: Int) -> Activity {
  schedule.routine().activities()[day * 1440 + hour * 60 + minute]
}

fn hours(from: Int, to: Int) -> Hours { Hours { from: from * 60, to: to * 60 } }

fn busy_minutes(schedule: Schedule) -> Int {
  schedule.routine().activities().count(it => it == :busy)
}
