import test_tabs { css }
import ../rules/plan { Plan }
import ../rules/schedule { Day, Hours }
import ../testing/controls { enter }
import ../testing/figures { june_in_tromso, warnings }
import ../testing/plans { link_to }
import ../testing/pointers { open_page }

with test_tabs

test "work that overlaps sleep gets a warning, and is only counted once" {
  set_time_limit(120s)
  tab = open_page()
  enter(tab, "Work from", "06:00")
  expect tab.has_text(warnings, "on Mon, Tue, Wed, Thu and Fri overlaps sleep")
  expect june_in_tromso(tab) == 278 - 33
}

test "work that ends when it begins gets a warning, which says how to enter 24 hours" {
  set_time_limit(120s)
  tab = open_page()
  enter(tab, "Work from", "08:00")
  enter(tab, "Work to", "08:00")
  expect tab.texts(warnings) == [
    "Work on Mon, Tue, Wed, Thu and Fri begins and ends at the same time, so it counts as no work. To enter a 24-hour shift, end it a minute earlier.",
  ]
  expect tab.texts(css("#here .total b")) == ["4,255 h"]
  enter(tab, "Work to", "07:59")
  expect tab.count(warnings) == 1 and tab.has_text(warnings, "overlaps sleep")
}

test "one day's empty work is named in the dialog and after it, until the day is switched off" {
  set_time_limit(120s)
  tab = open_page()
  tab.click("Some days are different…")
  enter(tab, "Wednesday's work to", "09:00")
  expect tab.count(warnings) == 1 and tab.has_text(css("dialog .alert"), "Work on Wed begins")
  tab.click("Done")
  expect tab.count(warnings) == 1 and tab.has_text(warnings, "Work on Wed begins")
  expect tab.texts(css("#here .total b")) == ["2,380 h"]
  tab.click("Wednesday")
  expect tab.count(warnings) == 0
}

test "a warning names just the workdays that get no work, whatever else the week has" {
  set_time_limit(300s)
  (empty, early) = (Hours { from: 0, to: 0 }, Hours { from: 300, to: 600 })
  cases: List<(Hours, Text)> = [
    (empty, "Mon, Tue and Sun"),
    (Hours { from: 540, to: 541 }, "Tue and Sun"),
  ]

  (usual, named) = each(cases)
  var sent = Plan.example()
  sent.schedule.work = usual
  sent.schedule.days = [
    Day { is_workday: true },
    Day { is_workday: true, own_work: empty },
    Day { is_workday: true, own_work: early },
    Day { is_workday: true, own_work: early, own_sleep: empty },
    Day { is_workday: false },
    Day { is_workday: false, own_work: empty, own_sleep: empty },
    Day { is_workday: true, own_work: Hours { from: 1439, to: 1439 } },
  ]

  tab = open_page(address: link_to(sent))
  shown = tab.texts(warnings)
  expect shown.size == 2
  expect shown[0].starts_with("Work on {named} begins")
  expect shown[1].starts_with("Work or travel on Wed overlaps")
  tab.click("Different on Tue, Wed, Thu, Sat and Sun…")
  expect tab.texts(css("dialog .alert")) == shown
}
