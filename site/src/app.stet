import ./outlook { outlook }
import ./state
import ./views/hourglass { Hourglass }
import ./views/place_form { CityPicker, PlaceDetails }
import ./views/summary { Facts, Headline, Total }

view Page() {
  <div class="page dark">
    <header><h1>"The Daylight You Get"</h1></header>
    <main>
      <Headline/>
      <div class="places">
        <Column year={state.here}/>
        <Column year={state.there}/>
      </div>
    </main>
  </div>
}

view Column(year: outlook) {
  <section id={year.side.name} aria-label="{year.side.label} {year.name}">
    <div>
      <header><CityPicker year={year}/><Total year={year}/></header>
      <PlaceDetails year={year}/>
    </div>
    <div>
      <Hourglass year={year}/>
      <Facts year={year}/>
    </div>
  </section>
}
