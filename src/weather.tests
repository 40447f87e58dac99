const worst = Weather { air: 40.0, wind: 0.6, angle: 0.0, sun: 1000.0 }

test "the wind's angle is the same from either side and either end" {
  expect wind_angle(each(0.0, 180.0, 360.0), 0.0) == 0.0
  expect wind_angle(each(90.0, 270.0), 0.0) == 90.0
  expect wind_angle(350.0, 10.0) == 20.0 and wind_angle(10.0, 350.0) == 20.0
  expect wind_angle(200.0, 100.0) == 80.0
}

test "the wind's angle has the sine of the difference in bearings" (wind: Bearing, span: Bearing) {
  expected = (wind - span).to_radians().sin().abs()
  expect wind_angle(wind, span).to_radians().sin().is_near(expected, 1e-12)
}

test "an empty reading becomes the worst case" {
  expect Reading {}.complete(30.0, worst)
    == (Conditions { air: 40.0, wind: 0.6, angle: 0.0, sun: 1000.0 }, Missing.of(Value.all))
}

test "only the missing values are replaced, even if the others are worse" {
  (weather, missing) = Reading { air: 45.0, direction: 75.0, sun: 0.0 }.complete(30.0, worst)
  expect weather == Conditions { air: 45.0, wind: 0.6, angle: 45.0, sun: 0.0 }
  expect missing == Missing.of([:wind])
}
