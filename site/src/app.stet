import site
import widgets/dialog { ConfirmDialog }
import widgets/toasts { ToastList }
import widgets/tooltips { Tooltips }
import ./outlook { outlook }
import ./rules/schedule { Schedule }
import ./state
import ./views/guide { Guide }
import ./views/hourglass { Hourglass }
import ./views/minute_table { MinuteTable }
import ./views/place_form { CityPicker, PlaceDetails }
import ./views/sharing { PlanButtons, PlanNotices }
import ./views/shift_form { ShiftForm }
import ./views/steady { ScrollRoom }
import ./views/suggestion { Suggestion }
import ./views/summary { Facts, Headline, Total }
import ./views/week_form { WeekForm }

// This lets the page be served from any folder.
const config = site.Config { base: "./" }

// A link's plan is only saved after a yes, or after finding that nothing would be lost.
claim before state.keep_linked_plan() {
  dialog.confirm returned true or state.would_lose_own_plan returned false
}

// A roster is only wiped after a yes.
claim before Schedule.forget_own_hours(_) { dialog.confirm returned true }

view Page() {
  <ScrollRoom class="dark">
    <main class="page">
      <header>
        <h1>"The Daylight You Get"</h1>
        <p>
          "The sun of {state.calendar.year}, less what you sleep and work through. "
          <a class="to-controls" href="#controls">"Set your own hours"</a>
        </p>
      </header>
      <div class="comparison">
        <PlanNotices/>
        <Headline/>
        <div class="places">
          <Column outlook={state.here}/>
          <Column outlook={state.there}/>
        </div>
      </div>
      <div id="controls">
        <WeekForm/>
        <ShiftForm/>
        <PlanButtons/>
      </div>
      <div class="workings">
        <MinuteTable/>
        <Guide/>
      </div>
      <ConfirmDialog/>
      <Tooltips/>
      <ToastList/>
    </main>
  </ScrollRoom>
}

view Column(outlook: outlook) {
  <section id={outlook.side.name} aria-label="{outlook.side.label} {outlook.name}">
    <div>
      <header><CityPicker outlook={outlook}/><Total outlook={outlook}/></header>
      <PlaceDetails outlook={outlook}/>
    </div>
    <div><Hourglass outlook={outlook}/></div>
    <Suggestion outlook={outlook}/>
    <Facts outlook={outlook}/>
  </section>
}
