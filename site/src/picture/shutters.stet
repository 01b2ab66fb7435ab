// Paints sleep and work over a year's light. Both let a little through, to show what they cost.
import browser
import ../rules/routine { Routine }
import ./frame { Frame }
import ./slats { Slat }
import ./tag

const pleat_width = 7.0

pub fn paint(pen: CanvasRenderingContext2D, frame: Frame, routine: Routine) {
  sleep = slats.covering(frame, routine, :asleep)
  work = slats.covering(frame, routine, :busy)
  paint_curtain(pen, frame, sleep)
  for slat in work { paint_louver(pen, frame, slat) }
  label(pen, frame, sleep, "asleep")
  label(pen, frame, work, "at work")
}

// The curtain is filled as one shape, so that no seams show between its slats.
fn paint_curtain(pen: CanvasRenderingContext2D, frame: Frame, sleep: [Slat]) {
  pen.save()
  pen.begin_path()
  for slat in sleep {
    (x, y) = (frame.x(slat.from), frame.y(slat.top))
    pen.rect(x, y, frame.x(slat.to) - x, frame.y(slat.bottom) - y)
  }

  pen.fill_style = "rgb(24 24 92 / 0.72)"
  pen.fill()
  pen.global_composite_operation = :source_atop
  pen.fill_style = "rgb(6 8 36 / 0.22)"
  for pleat in 0..(frame.glass_width() / pleat_width).ceil().to_int_clamped() {
    pen.fill_rect(frame.left() + F64(pleat) * pleat_width, frame.top(), 2, frame.glass_height())
  }

  pen.restore()
}

fn paint_louver(pen: CanvasRenderingContext2D, frame: Frame, slat: Slat) {
  (x, top, bottom) = (frame.x(slat.from), frame.y(slat.top), frame.y(slat.bottom))
  wood = pen.create_linear_gradient(0, top, 0, bottom)
  wood.add_color_stop(0, "rgb(112 44 14 / 0.7)")
  wood.add_color_stop(1, "rgb(52 18 14 / 0.86)")
  pen.fill_style = wood
  pen.begin_path()
  pen.round_rect(x, top, frame.x(slat.to) - x, bottom - top, 1.5)
  pen.fill()
}

// Names a shutter on its widest slat of a week near the top, if the word fits there.
fn label(pen: CanvasRenderingContext2D, frame: Frame, shutter: [Slat], word: Str) {
  (first_row, last_row) = (14, 20)
  nearby = shutter.filter(slat => slat.top <= last_row and slat.bottom > first_row)
  widest = nearby.max_by(slat => slat.to - slat.from) else return
  (left, right) = (frame.x(widest.from), frame.x(widest.to))
  if right - left >= tag.width(pen, word) {
    tag.paint(pen, word, (left + right) / 2.0, frame.y(first_row + 3))
  }
}
