// One place's picture. It's a stack of canvases, so that each is only painted when it has to be.
import browser
import ../outlook { outlook }
import ../picture/frame { Frame }
import ../picture/glass
import ../picture/jars
import ../picture/pour { Pour }
import ../picture/rim
import ../picture/shutters
import ../state
import ../words
import ./day_probe { DayProbe }

pub view Hourglass(year: outlook) {
  var size = (0.0, 0.0)
  var flow = Pour.starting([0.0; 12])

  live frame = Frame {
    width: @size.0,
    height: @size.1,
    calendar: state.calendar,
    first_month: year.first_month,
  }

  // A jar could hold all the free time of the freest month, so both places' jars are of one size.
  live jar_size = max(year.ledger.months.map(month => month.free()).max() else 0, 1)
  live levels = List.filled_by(12, jar => F64(minutes_in(jar)) / F64(@jar_size))

  fn minutes_in(jar: Int) -> Int { year.ledger.months[@frame.month_in(jar) - 1].sunny }

  fn follow_size(box: HTMLElement) {
    ResizeObserver(_ => @size = (F64(box.client_width), F64(box.client_height))).observe(box)
  }

  // Wipes a layer, and returns a pen that measures in CSS pixels however sharp the screen is.
  fn fresh_pen(layer: Str) -> CanvasRenderingContext2D? {
    if @frame.glass_width() <= 0.0 { return none }
    canvas = try document.query_selector("#{year.side.name} .{layer}")?.as<HTMLCanvasElement>()
    sharpness = window.device_pixel_ratio
    canvas.width = (@frame.width * sharpness).round()
    canvas.height = (@frame.height * sharpness).round()

    // This keeps the pixels out of the GPU, which may drop those of a canvas that's seldom painted.
    pen = try canvas.get_context("2d", will_read_frequently: true)
    pen.scale(sharpness, sharpness)
    pen
  }

  task paint_glass {
    restart on @frame, year.place

    await next_draw()
    pen = fresh_pen("glass") else return
    glass.paint(pen, @frame, year.almanac, year.place.track(state.calendar))
    rim.paint(fresh_pen("rim") else return, @frame, year.almanac)
  }

  task paint_shutters {
    restart on @frame, state.routine

    await next_draw()
    pen = fresh_pen("shutters") else return
    shutters.paint(pen, @frame, state.routine)
  }

  // This ends once the jars are at rest, so an idle page draws nothing.
  task fill_jars {
    restart on @frame, @levels

    await next_draw()
    pen = fresh_pen("jars") else return
    if Window.matches_media("(prefers-reduced-motion: reduce)") { @flow = Pour.finished(@levels) }
    grains = pour.grains(@frame, year.almanac, state.routine)
    jars.paint(pen, @frame, @flow, grains)
    var last_frame = await Window.next_frame()
    while @flow != Pour.finished(@levels) {
      now = await Window.next_frame()
      @flow.advance(@levels, min(now - last_frame, 100.0) / 1000.0)
      last_frame = now
      jars.paint(pen, @frame, @flow, grains)
    }
  }

  <div class="hourglass" on.mount={follow_size(element)}>
    <div role="img" aria-label="A year of daylight in {year.name}">
      <canvas class="glass"></canvas>
      <canvas class="shutters"></canvas>
      <canvas class="rim"></canvas>
      <canvas class="jars"></canvas>
    </div>
    <DayProbe year={year} frame={@frame}/>
  </div>
  <ol class="jar-labels" aria-label="Hours of free sun in {year.name}">
    for jar in 0..12 {
      <li>"{words.short_month(@frame.month_in(jar))} " <b>{words.hours(minutes_in(jar))}</b></li>
    }
  </ol>
}
