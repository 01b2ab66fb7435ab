import ./samples { place_at }

test "a clock that's a day ahead across the date line isn't far from the sun" {
  expect place_at(1.87, -157.5, 14, :unchanging).hours_off_sun().is_near(0.5, 0.001)
}
