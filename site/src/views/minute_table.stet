// Where every minute of the year goes, month by month.
import fields
import extra/data_table
import widgets/tabs
import ../outlook { outlook }
import ../rules/meter { Spent }
import ../rules/plan { Side }
import ../rules/tally { Tally }
import ../state
import ../words

const whole_year = "Whole year"

pub data Line { name: Text, tally: Tally, total: Int }
pub Line is fields.Fields

table heading(spent: Spent) -> Str {
  :asleep => "Asleep"
  :busy   => "Busy"
  :sunny  => "Free in daylight"
  :dark   => "Free in darkness"
}

pub view MinuteTable() {
  var side = Side.there

  <section class="minutes" aria-label="Every minute, counted once">
    <header>
      <h2>"Every minute, counted once"</h2>
      <tabs.Tabs
        id="ledgers"
        aria-label="Place"
        items={Side.all}
        selected={@side}
        on.select={@side = value}
      >
        view label(choice) {
          if choice == :here { {state.here.name} } else { {state.there.name} }
        }
      </tabs.Tabs>
    </header>
    <tabs.Panel id="ledgers">
      if @side == :here { <Months outlook={state.here}/> } else { <Months outlook={state.there}/> }
    </tabs.Panel>
    <div class="keys" aria-hidden="true">
      for spent in Spent.all {
        <span class="key spent-{spent.name}">{heading(spent)}</span>
      }
    </div>
  </section>
}

fn columns(is_narrow: Bool) -> List<data_table.Column> {
  var all: List<data_table.Column> = [
    data_table.column("name", "Month"),
    data_table.column("shares", "Shares", has_data: false),
  ]

  for spent in Spent.all {
    // A phone has to scroll for most of the figures, so the main one goes beside the month.
    position = if is_narrow and spent == :sunny { 1 } else { all.size }
    all.insert(position, data_table.column("tally.{spent.name}", heading(spent)))
  }

  all.push(data_table.column("total", "In all"))

  // The months stay in order, so that the year's total stays below them.
  for edit column in all { column.sortable = false }
  all
}

// This is where style.css puts one place below the other.
const narrow_screen = "(width < 44rem)"

view Months(outlook: outlook) {
  var is_narrow = Window.matches_media(narrow_screen)

  task follow_width {
    loop {
      await Window.wait_for(["resize"])
      @is_narrow = Window.matches_media(narrow_screen)
    }
  }

  live lines = List.filled_by(13, i => {
    counted = outlook.ledger.months.get(i) else outlook.ledger.year
    name: Text = if i < 12 { words.month_name(i + 1) } else { whole_year }
    Line { name, tally: counted, total: counted.total() }
  })

  live table = data_table.table(@lines, line => line.name, columns(@is_narrow))

  if @is_narrow {
    <small class="muted">"Scroll sideways for the other figures."</small>
  }
  <data_table.Table
    table={@table}
    label="Time spent in {outlook.name}"
    cards={false}
    class="pin-first"
  >
    view cell(line, field) {
      match field {
        "name" => <span class.year={line.name == whole_year}>{line.name}</span>
        "shares" => <Shares counted={line.tally}/>
        "total" => "{words.length(line.total)}"
        else => for spent in Spent.all if field == "tally.{spent.name}" {
          {words.exact_length(line.tally.minutes(spent))}
        }
      }
    }
  </data_table.Table>
}

view Shares(counted: Tally) {
  <div class="shares" aria-hidden="true">
    for spent in Spent.all {
      <span
        class="spent-{spent.name}"
        style.width="{100.0 * F64(counted.minutes(spent)) / F64(counted.total())}%"
      ></span>
    }
  </div>
}
