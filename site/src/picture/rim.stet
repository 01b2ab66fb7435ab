// Traces the dawns and dusks in front of the shutters, so that the hourglass keeps its outline.
import browser
import ../rules/almanac { Almanac }
import ../rules/sky { Crossing }
import ./frame { Frame }

// A clock change moves a sunrise by an hour. Any further, and it has wrapped round midnight.
const longest_step = 90

pub fn paint(pen: CanvasRenderingContext2D, frame: Frame, almanac: Almanac) {
  pen.begin_path()
  var above = List<Crossing>()
  for row in 0..frame.row_count() {
    day = frame.day_in(row)
    crossings = sky.crossings_on(almanac, day)
    for crossing in crossings {
      for earlier in above {
        (from, to) = (almanac.time_at(earlier.minute), almanac.time_at(crossing.minute))
        if earlier.is_sunrise != crossing.is_sunrise or (to - from).abs() > longest_step {
          continue
        }

        pen.move_to(frame.x(from), frame.middle_of(day - 1))
        pen.line_to(frame.x(to), frame.middle_of(day))
      }
    }

    above = crossings
  }

  pen.line_cap = :round
  for (width, opacity) in [(5.0, 0.14), (1.2, 0.85)] {
    pen.line_width = width
    pen.stroke_style = "rgb(255 196 128 / {opacity})"
    pen.stroke()
  }
}
