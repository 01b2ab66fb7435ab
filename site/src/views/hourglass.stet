// One place's picture. It's a stack of canvases, so that each is only painted when it has to be.
import browser
import ../outlook { outlook }
import ../picture/frame { Frame }
import ../picture/glass
import ../picture/rim
import ../picture/shutters
import ../state

pub view Hourglass(year: outlook) {
  var size = (0.0, 0.0)

  live frame = Frame {
    width: @size.0,
    height: @size.1,
    calendar: state.calendar,
    first_month: year.first_month,
  }

  fn follow_size(box: HTMLElement) {
    ResizeObserver(_ => @size = (F64(box.client_width), F64(box.client_height))).observe(box)
  }

  // Wipes a layer, and returns a pen that measures in CSS pixels however sharp the screen is.
  fn fresh_pen(layer: Str) -> CanvasRenderingContext2D? {
    if @frame.glass_width() <= 0.0 { return none }
    canvas = try document.query_selector("#{year.side.name} .{layer}")?.as<HTMLCanvasElement>()
    sharpness = window.device_pixel_ratio
    canvas.width = (@frame.width * sharpness).round()
    canvas.height = (@frame.height * sharpness).round()
    pen = try canvas.get_context("2d")
    pen.scale(sharpness, sharpness)
    pen
  }

  task paint_glass {
    restart on @frame, year.place

    await next_draw()
    pen = fresh_pen("glass") else return
    glass.paint(pen, @frame, year.almanac, year.place.track(state.calendar))
    rim.paint(fresh_pen("rim") else return, @frame, year.almanac)
  }

  task paint_shutters {
    restart on @frame, state.routine

    await next_draw()
    pen = fresh_pen("shutters") else return
    shutters.paint(pen, @frame, state.routine)
  }

  <div
    class="hourglass"
    role="img"
    aria-label="A year of daylight in {year.name}"
    on.mount={follow_size(element)}
  >
    <canvas class="glass"></canvas>
    <canvas class="shutters"></canvas>
    <canvas class="rim"></canvas>
  </div>
}
