// Chooses a place, either by its name or by its coordinates and clocks.
import browser
import icons { Icon }
import widgets/combobox { Combobox }
import ../outlook { outlook }
import ../rules/cities
import ../rules/clocks { Anniversary, Changes }
import ../rules/sun { Latitude, Longitude }
import ../state
import ../words
import ./number_field { NumberField }

const odd_offsets: List<Int> = [-570, -210, 210, 270, 330, 345, 390, 525, 570, 630, 765]
const world_offsets: List<Int> = List.filled_by(27, i => (i - 12) * 60) + odd_offsets

// No real time zone is this far from its sun.
const doubtful_hours = 3.5

pub view CityPicker(outlook: outlook) {
  var typed: Text? = none

  fn select_text() {
    field = document.query_selector("#{outlook.side.name} .city input")?.as<HTMLInputElement>()
      else return
    field.select()
  }

  <div class="city">
    <span aria-hidden="true">{outlook.side.label}</span>
    <Combobox
      aria-label={outlook.side.label}
      placeholder="Type a city"
      spellcheck="false"
      text={@typed else outlook.name}
      options={cities.search(@typed else "")}
      mode={if @typed is none { :suggest } else { :auto_highlight }}
      no_options="That isn't in the list. Pick a city nearby, or set its coordinates on the line below."
      on.input={@typed = value}
      on.focus={select_text()}
      on.blur={@typed = none}
      on.pick={
        @typed = none
        state.change_place(outlook.side, it => it = value.place)
      }
    >
      view row(city) {
        <span>
          "{city.name} " <small class="muted">"{city.country}, {words.latitude(city.place)}"</small>
        </span>
      }
    </Combobox>
    <Icon name={icons.search}/>
  </div>
}

pub view PlaceDetails(outlook: outlook) {
  (side, place) = (outlook.side, outlook.place)

  <details>
    <summary>
      "{words.coordinates(place)} · {words.utc_offset(place.clocks.standard_offset)} · {place.clocks.changes.label}"
    </summary>
    <div class="fields">
      <label class="whole-row">
        "Slide south or north"
        <input
          type="range"
          min="-90"
          max="90"
          step="0.5"
          value={place.latitude}
          on.input={state.change_place(side, it => it.latitude = value)}
        />
      </label>
      <NumberField
        label="Latitude, °N"
        shown="{place.latitude}"
        rule="Enter a latitude from −90 to 90."
        read={text => Latitude.of(try text.to_float())}
        step="any"
        on.pick={state.change_place(side, it => it.latitude = value)}
      />
      <NumberField
        label="Longitude, °E"
        shown="{place.longitude}"
        rule="Enter a longitude from −180 to 180."
        read={text => Longitude.of(try text.to_float())}
        step="any"
        on.pick={state.change_place(side, it => it.longitude = value)}
      />
      <ClockFields outlook={outlook}/>
      if place.hours_off_sun() > doubtful_hours {
        <p class="alert warning whole-row">
          "Noon on this clock is {place.hours_off_sun().to_fixed(0)} hours from the sun's. Is the time zone right?"
        </p>
      }
    </div>
  </details>
}

view ClockFields(outlook: outlook) {
  (side, current) = (outlook.side, outlook.place.clocks)

  // A link may have an offset that no country uses.
  offsets =
    world_offsets.filter(it => it != current.standard_offset) + [Int(current.standard_offset)]

  <label>
    "Standard time"
    <select
      value={current.standard_offset}
      on.change={state.change_place(side, it => it.clocks.standard_offset = value)}
    >
      for offset in offsets.sorted() {
        <option value="{offset}">{words.utc_offset(offset)}</option>
      }
    </select>
  </label>
  <label>
    "Clock changes"
    <select
      value={current.changes}
      on.change={state.change_place(side, it => it.clocks.changes = value)}
    >
      for changes in Changes.all { <option value={changes.name}>{changes.label}</option> }
    </select>
  </label>
  if current.changes == :own_dates {
    <DateFields
      label="Forward an hour"
      date={current.forward_on}
      on.pick={state.change_place(side, it => it.clocks.forward_on = value)}
    />
    <DateFields
      label="Back an hour"
      date={current.back_on}
      on.pick={state.change_place(side, it => it.clocks.back_on = value)}
    />
  }
}

view DateFields(label: Str, date: Anniversary, on.pick: Anniversary) {
  last_day = state.calendar.date(state.calendar.month(date.month).last).day
  day = state.calendar.date(date.day_in(state.calendar)).day

  <div class="date">
    <span aria-hidden="true">{label}</span>
    <select
      aria-label="{label}: day"
      value={day}
      on.change={on.pick(Anniversary { ..date, day: value })}
    >
      for choice in 1..=last_day { <option value="{choice}">"{choice}"</option> }
    </select>
    <select
      aria-label="{label}: month"
      value={date.month}
      on.change={on.pick(Anniversary { ..date, month: value })}
    >
      for month in 1..=12 {
        <option value="{month}">{words.short_month(month)}</option>
      }
    </select>
  </div>
}
