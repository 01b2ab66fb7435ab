// A few words on a dark pill, which can be read over both day and night.
import browser

pub const font = "11px system-ui, sans-serif"

const height = 18.0

pub fn width(pen: CanvasRenderingContext2D, text: Str) -> F64 {
  pen.font = font
  pen.measure_text(text).width + 14.0
}

// `x` and `y` are the pill's middle.
pub fn paint(pen: CanvasRenderingContext2D, text: Str, x: F64, y: F64) {
  across = width(pen, text)
  pen.fill_style = "rgb(10 12 32 / 0.86)"
  pen.begin_path()
  pen.round_rect(x - across / 2.0, y - height / 2.0, across, height, height / 2.0)
  pen.fill()
  pen.fill_style = "#f3efe6"
  pen.text_align = :center
  pen.text_baseline = :middle
  pen.fill_text(text, x, y + 0.5)
}
