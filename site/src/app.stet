import ./outlook { outlook }
import ./state
import ./views/hourglass { Hourglass }

view Page() {
  <div class="page dark">
    <header><h1>"The Daylight You Get"</h1></header>
    <main>
      <div class="places">
        <Column year={state.here}/>
        <Column year={state.there}/>
      </div>
    </main>
  </div>
}

view Column(year: outlook) {
  <section id={year.side.name} aria-label="{year.side.label} {year.name}">
    <Hourglass year={year}/>
  </section>
}
