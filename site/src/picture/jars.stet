// Paints the twelve jars, the streams that feed them, and any grains that are on their way.
import browser
import ./frame { Frame, Point, jar_height }
import ./pour { Grain, Pour }

const neck_height = 8.0
const body_height = jar_height - neck_height

pub fn paint(pen: CanvasRenderingContext2D, frame: Frame, pour: Pour, grains: [Grain]) {
  pen.clear_rect(0, 0, frame.width, frame.height)
  for jar in 0..12 {
    mouth = frame.mouth_of(jar)
    if pour.level(jar) > 0.0 { paint_stream(pen, frame.spout(), mouth, pour.level(jar)) }
    paint_contents(pen, mouth, frame.jar_width(), pour.level(jar))
    paint_jar(pen, mouth, frame.jar_width())
  }

  if pour.is_flowing() {
    paint_grains(pen, grains.filter_map(grain => pour.position(frame, grain)))
  }
}

// Rules a line across some of the jars, to compare their contents with.
pub fn mark_levels(pen: CanvasRenderingContext2D, frame: Frame, levels: [F64?]) {
  pen.fill_style = "#d1452e"
  for jar, level in levels {
    mouth = frame.mouth_of(jar)
    y = mouth.y + jar_height - body_height * (level else continue)
    pen.fill_rect(mouth.x - frame.jar_width() / 2.0, y - 0.75, frame.jar_width(), 1.5)
  }
}

fn paint_stream(pen: CanvasRenderingContext2D, spout: Point, mouth: Point, level: F64) {
  light = pen.create_linear_gradient(0, spout.y, 0, mouth.y)
  light.add_color_stop(0, "rgb(255 226 150 / 0.6)")
  light.add_color_stop(1, "rgb(255 176 66 / 0.22)")
  pen.stroke_style = light
  pen.line_width = 0.4 + 2.6 * level
  pen.begin_path()
  for i in 0..=24 {
    point = spout.toward(mouth, F64(i) / 24.0)
    pen.line_to(point.x, point.y)
  }

  pen.stroke()
}

fn trace_body(pen: CanvasRenderingContext2D, mouth: Point, width: F64) {
  pen.begin_path()
  pen.round_rect(mouth.x - width / 2.0, mouth.y + neck_height, width, body_height, width / 5.0)
}

fn paint_contents(pen: CanvasRenderingContext2D, mouth: Point, width: F64, level: F64) {
  floor = mouth.y + jar_height
  depth = body_height * level
  honey = pen.create_linear_gradient(0, floor - body_height, 0, floor)
  honey.add_color_stop(0, "#fff4c8")
  honey.add_color_stop(0.5, "#ffd062")
  honey.add_color_stop(1, "#ff9a3c")
  pen.save()
  trace_body(pen, mouth, width)
  pen.fill_style = "rgb(120 130 220 / 0.1)"
  pen.fill()
  pen.clip()
  pen.fill_style = honey
  pen.fill_rect(mouth.x - width / 2.0, floor - depth, width, depth)
  pen.restore()
}

fn paint_jar(pen: CanvasRenderingContext2D, mouth: Point, width: F64) {
  pen.stroke_style = "rgb(196 204 255 / 0.5)"
  pen.line_width = 1
  trace_body(pen, mouth, width)
  pen.rect(mouth.x - width * 0.28, mouth.y + 3.0, width * 0.56, neck_height - 3.0)
  pen.round_rect(mouth.x - width * 0.36, mouth.y, width * 0.72, 3, 1.5)
  pen.stroke()

  // A glint down one side makes it look like glass.
  pen.fill_style = "rgb(255 255 255 / 0.22)"
  pen.begin_path()
  pen.round_rect(mouth.x - width * 0.36, mouth.y + neck_height + 7.0, 2.5, body_height - 18.0, 2)
  pen.fill()
}

fn paint_grains(pen: CanvasRenderingContext2D, points: [Point]) {
  pen.fill_style = "rgb(255 176 66 / 0.25)"
  for point in points { pen.fill_rect(point.x - 2.0, point.y - 2.5, 4, 5) }
  pen.fill_style = "#fffbe8"
  for point in points { pen.fill_rect(point.x - 0.7, point.y - 1.0, 1.4, 2) }
}
