import ./geometry { at, turn }

fn weather_for(seed: Int) -> Weather {
  var rng = random.new(seed)
  Weather(edit rng)
}

test "the wind blows onto the jetty at first, and off it after dark" (seed: Int) {
  weather = weather_for(seed)
  expect weather.wind_at(bay.landing, 0.0).flow().y < 0.0
  expect weather.wind_at(bay.landing, 90.0).flow().y > 0.0
}

test "the smoke ashore turns before the wind at sea does" (seed: Int) {
  weather = weather_for(seed)
  expect weather.land_share(bay.landing, 45.0) > 0.85
  expect weather.land_share(at(750.0, 800.0), 45.0) == 0.0
}

test "there's always wind to sail by, and it never jumps" (seed: Int, x: u8, y: u8, minute: u8) {
  weather = weather_for(seed)
  place = at(F64(x) * 6.0, F64(y) * 4.0)
  now = weather.wind_at(place, F64(minute))
  expect 3.0 < now.knots < 15.0
  expect turn(now.from, weather.wind_at(place, F64(minute) + 0.1).from).abs() < 1.5
}
