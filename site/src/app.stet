import ./outlook { outlook }
import ./state
import ./views/hourglass { Hourglass }
import ./views/summary { Facts, Headline, Total }

view Page() {
  <div class="page dark">
    <header><h1>"The Daylight You Get"</h1></header>
    <main>
      <Headline/>
      <div class="places">
        <Column year={state.here}/>
        <Column year={state.there}/>
      </div>
    </main>
  </div>
}

view Column(year: outlook) {
  <section id={year.side.name} aria-label="{year.side.label} {year.name}">
    <Total year={year}/>
    <Hourglass year={year}/>
    <Facts year={year}/>
  </section>
}
