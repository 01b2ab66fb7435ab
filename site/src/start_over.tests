// Start over, and when it can be undone.
import test_tabs
import ./rules/plan { Plan }
import ./testing/controls { enter, leave_link_by, move_to, travel }
import ./testing/plans { link_to }
import ./testing/pointers { open_page }

with test_tabs

test "starting over can be undone" {
  set_time_limit(120s)
  tab = open_page()
  move_to(tab, "Oslo")
  tab.click("Start over")
  expect tab.value("Moving to") == "Tromsø" and tab.is_disabled("Start over")
  tab.click("Undo")
  expect tab.value("Moving to") == "Oslo"
}

test "an Undo from a linked plan goes when the link is left" {
  set_time_limit(120s)
  tab = open_page(address: link_to(Plan { ..Plan.example(), goal: :winter }))
  tab.click("Start over")
  expect tab.is_visible("Undo")
  tab.click("Go to my own plan")
  expect not tab.is_visible("Undo")
}

test "an Undo from a linked plan doesn't replace one's own after Forward" {
  set_time_limit(120s)
  tab = open_page()
  move_to(tab, "Oslo")
  tab.visit(link_to(Plan { ..Plan.example(), goal: :winter }))
  leave_link_by(tab, "Go to my own plan")
  tab.back()
  tab.click("Start over")
  tab.forward()
  if tab.is_visible("Undo") { tab.click("Undo") }
  tab.reload()
  expect tab.value("Moving to") == "Oslo"
}

test "an Undo doesn't erase what another tab has entered since" {
  set_time_limit(120s)
  (first, second) = (open_page(), open_page())
  move_to(first, "Oslo")
  first.click("Start over")
  enter(second, "Living in", "Paris")
  if first.is_visible("Undo") { first.click("Undo") }
  expect second.value("Living in") == "Paris"
}

type Step = type_in | type_in_other_tab | start_over | undo | use_history | leave_link | save_link

// Each plan is known by its minutes of travel. The example has 30, and the link has 5.
data Model { own: Int = 30, linked: Int = 5, is_visiting: Bool = false, to_undo: Int? = none }

fn Model.shown(self) -> edit Int {
  if @is_visiting { @linked } else { @own }
}

fn Model.follow(edit self, step: Step, typed: Int) {
  to_undo = @to_undo.take()
  match step {
    :type_in => @shown() = typed
    :type_in_other_tab => {
      @own = typed
      if @is_visiting { @to_undo = to_undo }
    }
    :start_over => @to_undo = replace(edit @shown(), 30)
    :undo => if to_undo is some(before) { @shown() = before }
    :use_history => @is_visiting = not @is_visiting
    :leave_link => self = Model { own: @own }
    :save_link => self = Model { own: @linked }
  }
}

test "whatever comes between Start over and Undo, each plan has just what was done to it" {
  set_time_limit(300s)
  (on_link, between) = (each(false, true), each(Step.all))
  if between == :start_over or (not on_link and between is :leave_link | :save_link) { return }

  var sent = Plan.example(), model = Model {}
  sent.schedule.commute = 5
  (tab, other) = (open_page(address: link_to(sent)), open_page())
  leave_link_by(tab, "Go to my own plan")
  var steps: List<Step> = [:type_in]
  if on_link { steps += [:use_history, :type_in] }
  steps += [:start_over, between, :undo, :use_history]
  for i, step in steps {
    match step {
      :type_in => enter(tab, travel, "{10 + i}")
      :type_in_other_tab => enter(other, travel, "{10 + i}")
      :start_over => tab.click("Start over")
      :undo => if tab.is_visible("Undo") { tab.click("Undo") }
      :use_history => if model.is_visiting { tab.forward() } else { tab.back() }
      :leave_link => leave_link_by(tab, "Go to my own plan")
      :save_link => {
        leave_link_by(tab, "Save it in place of mine")
        tab.click("Replace my plan")
      }
    }

    model.follow(step, 10 + i)
    expect tab.value(travel) == "{model.shown()}" and other.value(travel) == "{model.own}"
  }
}
