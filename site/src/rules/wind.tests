expect Wind.new(0.0, 1.0) == Wind { east: 45, north: 0 }
expect Wind.new(-pi / 2.0, 0.0) == Wind { east: 0, north: -15 }

test "the faintest wind still blows, whichever way it's turned" {
  for degrees in 0..360 {
    wind = Wind.new(F64(degrees).to_radians(), -3.0)
    expect wind.east.abs() + wind.north.abs() >= 15
  }
}

test "the wind turns the short way round, holds for a while, and then wanders" {
  var weather = Weather.new(3.0)
  weather.turn(-3.0, 1.0)
  for _ in 0..steady_ticks {
    weather.tick()
    expect weather.wind().east < 0
  }

  expect weather.wind() == Wind.new(-3.0, 1.0)
  for _ in 0..600 { weather.tick() }
  expect weather.wind().north < -20
}
