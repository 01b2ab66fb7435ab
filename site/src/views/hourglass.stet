// One place's picture. It's a stack of canvases, so that each is only painted when it has to be.
import browser
import icons { Icon }
import ../outlook { outlook }
import ../picture/frame { Frame }
import ../picture/glass
import ../picture/jars
import ../picture/pour { Grain, Pour }
import ../picture/rim
import ../picture/shutters
import ../rules/cities
import ../rules/tally { Ledger }
import ../state
import ../words
import ./day_probe { DayProbe }

pub view Hourglass(outlook: outlook) {
  var size = (0.0, 0.0)
  var flow = Pour.starting([0.0; 12])
  var pour_count = 0

  live frame = Frame {
    width: @size.0,
    height: @size.1,
    calendar: state.calendar,
    first_month: outlook.first_month,
  }

  live levels = levels_of(outlook.ledger)
  live usual_levels = levels_of(outlook.usual_ledger)
  live marks = List.filled_by(12, jar => if @usual_levels[jar] == @levels[jar] {
    none
  } else {
    some(@usual_levels[jar])
  })

  live city = cities.at(outlook.place)

  fn minutes_in(ledger: Ledger, jar: Int) -> Int { ledger.months[@frame.month_in(jar) - 1].sunny }

  fn levels_of(ledger: Ledger) -> List<F64> {
    List.filled_by(12, jar => F64(minutes_in(ledger, jar)) / F64(state.jar_size))
  }

  fn pour_again() {
    @flow = Pour.starting(@levels)
    @pour_count += 1
  }

  fn follow_size(box: HTMLElement) {
    ResizeObserver(_ => @size = (F64(box.client_width), F64(box.client_height))).observe(box)
  }

  // Wipes a layer, and returns a pen that measures in CSS pixels however sharp the screen is.
  fn fresh_pen(layer: Str) -> CanvasRenderingContext2D? {
    if @frame.glass_width() <= 0.0 { return none }
    canvas = try document.query_selector("#{outlook.side.name} .{layer}")?.as<HTMLCanvasElement>()
    sharpness = window.device_pixel_ratio
    canvas.width = (@frame.width * sharpness).round()
    canvas.height = (@frame.height * sharpness).round()

    // This keeps the pixels out of the GPU, which may drop those of a canvas that's seldom painted.
    pen = try canvas.get_context("2d", will_read_frequently: true)
    pen.scale(sharpness, sharpness)
    pen
  }

  task paint_glass {
    restart on @frame, outlook.place

    await next_draw()
    pen = fresh_pen("glass") else return
    glass.paint(pen, @frame, outlook.almanac, outlook.place.track(state.calendar))
    rim.paint(fresh_pen("rim") else return, @frame, outlook.almanac)
  }

  task paint_shutters {
    restart on @frame, outlook.routine

    await next_draw()
    pen = fresh_pen("shutters") else return
    shutters.paint(pen, @frame, outlook.routine)
  }

  // Smaller changes, such as a slider's, only raise or lower the jars' levels.
  task pour_for_new_city {
    restart on @city

    if @city is not none { pour_again() }
  }

  fn paint_jars(pen: CanvasRenderingContext2D, grains: [Grain]) {
    jars.paint(pen, @frame, @flow, grains)
    jars.mark_levels(pen, @frame, @marks)
  }

  // This ends once the jars are at rest, so an idle page draws nothing.
  task fill_jars {
    restart on @frame, @levels, @marks, @pour_count

    await next_draw()
    pen = fresh_pen("jars") else return
    if Window.matches_media("(prefers-reduced-motion: reduce)") { @flow = Pour.finished(@levels) }
    grains = pour.grains(@frame, outlook.almanac, outlook.routine)
    paint_jars(pen, grains)
    var last_frame = await Window.next_frame()
    while @flow != Pour.finished(@levels) {
      now = await Window.next_frame()
      @flow.advance(@levels, min(now - last_frame, 100.0) / 1000.0)
      last_frame = now
      paint_jars(pen, grains)
    }
  }

  <div class="hourglass" on.mount={follow_size(element)}>
    <div role="img" aria-label="A year of daylight in {outlook.name}">
      <canvas class="glass"></canvas>
      <canvas class="shutters"></canvas>
      <canvas class="rim"></canvas>
      <canvas class="jars"></canvas>
    </div>
    <DayProbe outlook={outlook} frame={@frame}/>
    <button
      class="ghost icon small"
      aria-label="Pour {outlook.name} again"
      data-tip="Pour again"
      on.click={pour_again()}
    >
      <Icon name={icons.hourglass}/>
    </button>
  </div>
  <ol class="jar-labels" aria-label="Hours of free sun in {outlook.name}">
    for jar in 0..12 {
      <li>
        "{words.short_month(@frame.month_in(jar))} "
        <b>{words.hours(minutes_in(outlook.ledger, jar))}</b>
      </li>
    }
  </ol>
}
