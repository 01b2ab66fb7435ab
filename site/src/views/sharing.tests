import test_tabs { BrowserTab, css, open_tab }
import ../rules/cities
import ../rules/samples { old_example }
import ../rules/schedule { Hours }
import ../testing/controls { enter, move_to, take_link, travel, week_switch }
import ../testing/figures { june_in_tromso, saved_plan, totals }
import ../testing/plans { link_to, offer, open_with_saved }
import ../testing/pointers { open_page }

with test_tabs

test "a plan outlasts a reload, and two tabs build on each other's changes" {
  set_time_limit(120s)
  (first, second) = (open_page(), open_page())
  first.click("Friday")
  second.click("Monday")
  first.reload()
  expect june_in_tromso(first) == 278 + 2 * 34 and june_in_tromso(second) == 278 + 2 * 34
}

test "the page still works when nothing can be saved" {
  set_time_limit(120s)
  tab = open_page()
  tab.set_storage_full(true)
  tab.click("Friday")
  tab.click("Monday")
  expect june_in_tromso(tab) == 278 + 2 * 34
}

const unread_notice = "Your saved plan couldn't be read, so this is the example."

test "a saved plan that can't be read says so, until a plan is saved" {
  set_time_limit(120s)
  tab = open_page()
  expect not tab.is_visible(unread_notice)
  move_to(tab, "Oslo")
  cut = (tab.stored(:local, "plan") else "").first_bytes(60)
  tab.store(:local, "plan", cut, is_heard: false)
  tab.reload()
  expect tab.is_visible(unread_notice)
  expect tab.value("Living in") == "Lisbon" and tab.value("Moving to") == "Tromsø"
  tab.click("Friday")
  expect not tab.is_visible(unread_notice)
  tab.reload()
  expect not tab.is_visible(unread_notice) and tab.stored(:local, "plan.unread") == cut
}

test "a link shows its plan, and only replaces one's own when asked to" {
  set_time_limit(120s)
  tab = open_page()
  move_to(tab, "Oslo")
  link = take_link(tab)
  move_to(tab, "Bergen")
  tab.visit(link)
  expect tab.value("Moving to") == "Oslo"
  move_to(tab, "Kiruna")
  (button, kept) = each(("Go to my own plan", "Bergen"), ("Save it in place of mine", "Kiruna"))
  tab.click(button)
  if kept == "Kiruna" { tab.click("Replace my plan") }
  expect tab.value("Moving to") == kept
  tab.reload()
  expect tab.value("Moving to") == kept
}

const question = css("dialog")

fn link_to_oslo() -> Text {
  link_to(Plan { ..Plan.example(), there: cities.named("Oslo").place })
}

test "saving a link's plan asks first, and names the plan that would be lost" {
  set_time_limit(120s)
  (tab, other) = (open_page(), open_page())
  move_to(tab, "Bergen")
  tab.visit(link_to_oslo())
  move_to(tab, "Kiruna")
  for is_escaped in [false, true] {
    tab.click("Save it in place of mine")
    expect other.value("Moving to") == "Bergen"
    expect tab.has_text(question, "from Lisbon to Bergen")
    if is_escaped { tab.press("escape") } else { tab.click("Keep mine") }
    expect tab.count(question) == 0
    expect tab.value("Moving to") == "Kiruna" and other.value("Moving to") == "Bergen"
  }

  tab.click("Save it in place of mine")
  tab.click("Replace my plan")
  for each_tab in [tab, other] {
    expect each_tab.value("Moving to") == "Kiruna"
    each_tab.reload()
    expect each_tab.value("Moving to") == "Kiruna"
  }
}

test "saving a link's plan doesn't ask if one's own is the example, or is the same" {
  set_time_limit(120s)
  (tab, other) = (open_page(), open_page())
  for _ in 0..2 {
    tab.visit(link_to_oslo())
    tab.click("Save it in place of mine")
    expect tab.count(question) == 0 and not tab.is_visible("Save it in place of mine")
    expect other.value("Moving to") == "Oslo"
  }
}

test "a link carries the hours, the limits and the aim, as well as the places" {
  set_time_limit(120s)
  tab = open_page()
  enter(tab, "Living in", "Oslo")
  tab.click("Friday")
  tab.type("Later by up to", "1 h")
  tab.click("Best in winter")
  link = take_link(tab)
  tab.click("Start over")
  tab.visit(link)
  expect tab.value("Living in") == "Oslo" and june_in_tromso(tab) == 278 + 34
  expect tab.value("Later by up to") == "60"
  expect tab.attribute("Best in winter", "aria-pressed") == "true"
}

test "a link that's cut short or out of range says so" {
  set_time_limit(120s)
  text = json.encode(Plan.example())
  address: Href = "/?plan={each(Text(text[..40]), text.replace("69.65", "169.65"))}"
  tab = open_page(address: "{address}")
  expect tab.has_text(css(".link-notice"), "That link couldn't be read.")
  expect tab.value("Moving to") == "Tromsø"
}

test "starting over can be undone" {
  set_time_limit(120s)
  tab = open_page()
  move_to(tab, "Oslo")
  tab.click("Start over")
  expect tab.value("Moving to") == "Tromsø" and tab.is_disabled("Start over")
  tab.click("Undo")
  expect tab.value("Moving to") == "Oslo"
}

test "an Undo from a linked plan goes when the link is left" {
  set_time_limit(120s)
  tab = open_page(address: link_to(Plan { ..Plan.example(), goal: :winter }))
  tab.click("Start over")
  expect tab.is_visible("Undo")
  tab.click("Go to my own plan")
  expect not tab.is_visible("Undo")
}

// On a phone, the link down to the hours adds to the history. So after this, Back and Forward go
// between the linked plan and one's own without loading the page.
fn leave_link_by(tab: BrowserTab, button: Str) {
  tab.resize(390, 800)
  tab.click("Set your own hours")
  tab.click(button)
}

test "an Undo from a linked plan doesn't replace one's own after Forward" {
  set_time_limit(120s)
  tab = open_page()
  move_to(tab, "Oslo")
  tab.visit(link_to(Plan { ..Plan.example(), goal: :winter }))
  leave_link_by(tab, "Go to my own plan")
  tab.back()
  tab.click("Start over")
  tab.forward()
  if tab.is_visible("Undo") { tab.click("Undo") }
  tab.reload()
  expect tab.value("Moving to") == "Oslo"
}

test "an Undo doesn't erase what another tab has entered since" {
  set_time_limit(120s)
  (first, second) = (open_page(), open_page())
  move_to(first, "Oslo")
  first.click("Start over")
  enter(second, "Living in", "Paris")
  if first.is_visible("Undo") { first.click("Undo") }
  expect second.value("Living in") == "Paris"
}

// Plans that each differ from the example in one part.
fn near_examples() -> List<Plan> {
  var plans = List.filled(8, Plan.example())
  plans[0].here.longitude = -9.0
  plans[1].there.clocks.changes = :unchanging
  plans[2].schedule.days[6].own_work = Hours { from: 600, to: 660 }
  plans[3].limits.later = 60
  plans[4].goal = :winter
  plans[5].schedule.usual_break = Hours { from: 720, to: 780 }
  plans[6].schedule.days[0].own_break = :skipped
  plans[7].switch_second_week(true)
  plans
}

test "any plan that would be lost is asked about, even if this tab missed its being saved" {
  set_time_limit(300s)
  (own, is_heard) = (each(near_examples()), each(true, false))
  tab = open_page(address: link_to_oslo())
  tab.store(:local, "plan", json.encode(own), is_heard: is_heard)
  tab.click("Save it in place of mine")
  expect saved_plan(tab) == own and tab.count(question) == 1
}

test "the question is about one's own plan as it is now, and only an answer replaces that" {
  set_time_limit(300s)
  (tab, other) = (open_page(), open_page())
  move_to(tab, "Bergen")
  tab.visit(link_to_oslo())
  tab.click("Save it in place of mine")
  for city in ["Kiruna", "Tromsø", "Oslo", "Paris"] {
    move_to(other, city)
    expect tab.has_text(question, "from Lisbon to {city}") and other.value("Moving to") == city
  }

  tab.click("Replace my plan")
  expect tab.count(question) == 0 and other.value("Moving to") == "Oslo"
}

test "going to one's own plan closes the question, and going back doesn't bring it up again" {
  set_time_limit(120s)
  tab = open_page()
  move_to(tab, "Bergen")
  tab.visit(link_to_oslo())
  leave_link_by(tab, "Go to my own plan")
  tab.back()
  tab.click("Save it in place of mine")
  expect tab.count(question) == 1
  tab.forward()
  expect tab.count(question) == 0 and tab.value("Moving to") == "Bergen"
  tab.back()
  expect tab.count(question) == 0 and tab.value("Moving to") == "Oslo"
  expect saved_plan(tab)?.there == cities.named("Bergen").place
}

test "one's own plan is asked about even if it couldn't be saved" {
  set_time_limit(120s)
  tab = open_page(address: link_to_oslo())
  tab.set_storage_full(true)
  leave_link_by(tab, "Go to my own plan")
  move_to(tab, "Bergen")
  tab.back()
  tab.click("Save it in place of mine")
  expect tab.has_text(question, "from Lisbon to Bergen")
}

test "the notice shows just while the example stands in for a plan that can't be read" {
  set_time_limit(300s)
  good = json.encode(Plan.example())
  damaged: Text = each("", "null", "\{}", good.replace("69.65", "169.65"))
  tab = open_page()
  for (text, is_unread) in [(copy damaged, true), (copy good, false), (copy damaged, true)] {
    tab.store(:local, "plan", text)
    expect tab.is_visible(unread_notice) == is_unread
  }

  tab.visit("/?plan=cut")
  expect tab.is_visible(unread_notice) and tab.has_text(css("main"), "That link couldn't be read.")
  tab.visit(link_to_oslo())
  tab.click("Friday")
  expect not tab.is_visible(unread_notice)
  leave_link_by(tab, "Go to my own plan")
  expect tab.is_visible(unread_notice) and tab.stored(:local, "plan") == damaged
  tab.back()
  tab.click("Save it in place of mine")
  expect not tab.is_visible(unread_notice) and tab.value("Moving to") == "Oslo"
  expect tab.stored(:local, "plan.unread") == damaged
}

test "a plan that's been changed isn't called the example, even if it couldn't be saved" {
  set_time_limit(120s)
  tab = open_page()
  tab.store(:local, "plan", "cut")
  tab.set_storage_full(true)
  expect tab.is_visible(unread_notice)
  tab.click("Friday")
  expect june_in_tromso(tab) == 278 + 34 and not tab.is_visible(unread_notice)
}

fn open_with_offer_switched_off() -> BrowserTab {
  tab = open_with_saved(offer())
  tab.click(week_switch)
  tab
}

test "a second week that's switched off is saved, goes in a link, and comes back with Undo" {
  set_time_limit(120s)
  tab = open_with_offer_switched_off()
  expect totals(tab) == ["1,913 h", "1,806 h"]
  link = take_link(tab)
  tab.reload()
  for each_tab in [tab, open_tab(link, browser: "friend")] {
    expect totals(each_tab) == ["1,913 h", "1,806 h"]
    each_tab.click(week_switch)
    expect totals(each_tab) == ["1,913 h", "2,081 h"]
  }

  tab.click("Start over")
  expect not tab.is_checked(week_switch) and not tab.is_checked("Break")
  expect saved_plan(tab) == Plan.example()
  tab.click("Undo")
  expect totals(tab) == ["1,913 h", "2,081 h"] and saved_plan(tab) == offer()
}

test "an old link opens as it did, and asks before it replaces a second week that's off" {
  set_time_limit(120s)
  tab = open_with_offer_switched_off()
  address: Href = "/?plan={old_example}"
  tab.visit("{address}")
  expect totals(tab) == ["1,913 h", "1,806 h"]
  expect not tab.is_checked(week_switch) and not tab.is_checked("Break")
  tab.click("Save it in place of mine")
  expect tab.has_text(question, "would be lost for good, and so would its second week.")
  expect saved_plan(tab)?.second?.week == offer().week(:there)
}

test "an old saved plan opens with no break and one week" {
  set_time_limit(120s)
  tab = open_page()
  tab.store(:local, "plan", old_example.replace("1020", "960"), is_heard: false)
  tab.reload()
  expect june_in_tromso(tab) == 278 + 22
  expect not tab.is_checked(week_switch) and not tab.is_checked("Break")
}

test "two tabs may each edit one of the weeks, and a trial ends just with its own" {
  set_time_limit(120s)
  (first, second) = (open_page(), open_page())
  first.click(week_switch)
  second.type("Try a shift", "60")
  first.click("Break")
  expect second.value("Try a shift") == "60" and not second.is_checked("Break")
  first.type("Try a shift", "30")
  second.click("Friday")
  expect first.value("Try a shift") == "30" and second.value("Try a shift") == "0"
  first.reload()
  expect june_in_tromso(first) == 300 and first.attribute("Friday", "aria-pressed") == "false"
}

type Step = type_in | type_in_other_tab | start_over | undo | use_history | leave_link | save_link

// Each plan is known by its minutes of travel. The example has 30, and the link has 5.
data Model { own: Int = 30, linked: Int = 5, is_visiting: Bool = false, to_undo: Int? = none }

fn Model.shown(self) -> edit Int {
  if @is_visiting { @linked } else { @own }
}

fn Model.follow(edit self, step: Step, typed: Int) {
  to_undo = @to_undo.take()
  match step {
    :type_in => @shown() = typed
    :type_in_other_tab => {
      @own = typed
      if @is_visiting { @to_undo = to_undo }
    }
    :start_over => @to_undo = replace(edit @shown(), 30)
    :undo => if to_undo is some(before) { @shown() = before }
    :use_history => @is_visiting = not @is_visiting
    :leave_link => self = Model { own: @own }
    :save_link => self = Model { own: @linked }
  }
}

test "whatever comes between Start over and Undo, each plan has just what was done to it" {
  set_time_limit(300s)
  (on_link, between) = (each(false, true), each(Step.all))
  if between == :start_over or (not on_link and between is :leave_link | :save_link) { return }

  var sent = Plan.example(), model = Model {}
  sent.schedule.commute = 5
  (tab, other) = (open_page(address: link_to(sent)), open_page())
  leave_link_by(tab, "Go to my own plan")
  var steps: List<Step> = [:type_in]
  if on_link { steps += [:use_history, :type_in] }
  steps += [:start_over, between, :undo, :use_history]
  for i, step in steps {
    match step {
      :type_in => enter(tab, travel, "{10 + i}")
      :type_in_other_tab => enter(other, travel, "{10 + i}")
      :start_over => tab.click("Start over")
      :undo => if tab.is_visible("Undo") { tab.click("Undo") }
      :use_history => if model.is_visiting { tab.forward() } else { tab.back() }
      :leave_link => leave_link_by(tab, "Go to my own plan")
      :save_link => {
        leave_link_by(tab, "Save it in place of mine")
        tab.click("Replace my plan")
      }
    }

    model.follow(step, 10 + i)
    expect tab.value(travel) == "{model.shown()}" and other.value(travel) == "{model.own}"
  }
}
