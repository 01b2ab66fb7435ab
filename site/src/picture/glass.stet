// Paints a year's light, and the brass stand that holds it.
import browser
import ../rules/almanac { Almanac }
import ../rules/sun { Track }
import ../words
import ./frame { Frame, base_height, cap_height }
import ./glow
import ./tag

const overhang = 8.0

pub fn paint(pen: CanvasRenderingContext2D, frame: Frame, almanac: Almanac, track: Track) {
  paint_light(pen, frame, glow.pixels(frame, almanac, track))
  paint_stand(pen, frame)
  label_hours(pen, frame)
  label_months(pen, frame)
}

fn paint_light(pen: CanvasRenderingContext2D, frame: Frame, pixels: [u8]) {
  image = OffscreenCanvas(glow.width, frame.row_count())
  image_pen = image.get_context("2d") else return
  image_pen.put_image_data(ImageData(pixels, glow.width), 0, 0)
  pen.draw_image(image, frame.left(), frame.top(), frame.glass_width(), frame.glass_height())
}

fn paint_stand(pen: CanvasRenderingContext2D, frame: Frame) {
  pen.fill_style = "#80602f"
  pen.fill_rect(frame.left() - 2.0, frame.top(), 2, frame.glass_height())
  pen.fill_rect(frame.right(), frame.top(), 2, frame.glass_height())
  paint_cap(pen, frame, 0.0, cap_height)
  paint_cap(pen, frame, frame.bottom(), base_height)
}

fn paint_cap(pen: CanvasRenderingContext2D, frame: Frame, top: F64, height: F64) {
  brass = pen.create_linear_gradient(0, top, 0, top + height)
  brass.add_color_stop(0, "#b48d4c")
  brass.add_color_stop(0.18, "#664922")
  brass.add_color_stop(1, "#3a2913")
  pen.fill_style = brass
  pen.begin_path()
  pen.round_rect(frame.left() - overhang, top, frame.glass_width() + 2.0 * overhang, height, 5)
  pen.fill()
}

fn label_hours(pen: CanvasRenderingContext2D, frame: Frame) {
  pen.font = tag.font
  pen.fill_style = "#ffeec6"
  pen.text_align = :center
  pen.text_baseline = :middle
  gap = if frame.glass_width() < 380.0 { 6 } else { 3 }
  for hour in gap..24 by gap {
    label: Text = if hour == 12 { "noon" } else { words.time_of_day(hour * 60) }
    pen.fill_text(label, frame.x(hour * 60), cap_height / 2.0 + 1.0)
  }
}

fn label_months(pen: CanvasRenderingContext2D, frame: Frame) {
  pen.fill_style = "#a9add0"
  pen.text_align = :right
  for month in 1..=12 {
    y = frame.middle_of(frame.calendar.month(month).first + 15)
    pen.fill_text(words.short_month(month), frame.left() - 8.0, y)
  }
}
