// The colors of the sky through a year, as an image with a row for each day.
import ../rules/almanac { Almanac }
import ../rules/calendar { minutes_per_day }
import ../rules/sun { Track }
import ./frame { Frame }

const minutes_per_pixel = 3
pub const width = minutes_per_day / minutes_per_pixel

data Stop { height: F64, color: [F64; 3] }

fn stop(altitude: F64, color: [F64; 3]) -> Stop {
  Stop { height: altitude.to_radians().sin(), color }
}

// There's a sharp step at the horizon, so that all of the gold is daylight and none of the twilight
// is.
const stops = [
  stop(-90.0, [9.0, 11.0, 30.0]),
  stop(-18.0, [13.0, 16.0, 42.0]),
  stop(-11.0, [27.0, 29.0, 76.0]),
  stop(-6.0, [62.0, 40.0, 106.0]),
  stop(-0.95, [168.0, 68.0, 106.0]),
  stop(-0.72, [255.0, 140.0, 66.0]),
  stop(5.0, [255.0, 176.0, 66.0]),
  stop(18.0, [255.0, 208.0, 98.0]),
  stop(40.0, [255.0, 234.0, 164.0]),
  stop(90.0, [255.0, 252.0, 232.0]),
]

fn color_at(height: F64) -> [u8; 4] {
  above = stops.partition_point(it => it.height < height).clamp(1, stops.size - 1)
  (low, high) = (stops[above - 1], stops[above])
  part = (height - low.height) / (high.height - low.height)
  var color: [u8; 4] = [255; 4]
  for i in 0..3 {
    color[i] = u8((low.color[i] + (high.color[i] - low.color[i]) * part).to_int_clamped(0, 255))
  }

  color
}

// Each pixel is four bytes. The hour that the clocks skip is left clear, since it never happens.
pub fn pixels(frame: Frame, almanac: Almanac, track: Track) -> List<u8> {
  var image = List.filled(width * frame.row_count() * 4, u8(0))
  for stretch in almanac.stretches {
    row = frame.row_of(stretch.day)
    for column in stretch.time.ceil_div(minutes_per_pixel)..stretch.end_time()
        .ceil_div(minutes_per_pixel) {
      color = color_at(track.height(stretch.from + column * minutes_per_pixel - stretch.time))
      for i in 0..4 { image[(row * width + column) * 4 + i] = color[i] }
    }
  }

  image
}
