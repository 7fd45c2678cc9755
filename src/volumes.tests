import ./balance { Readings }
import ./fixtures { hour_row }

expect total([], :l) == Volumes { makeup: 0, blowdown: 0, evaporation: 0 }

test "hours with no estimate aren't said to have used no makeup" {
  expect total([hour_row(0, 440, 60, Readings {})], :l).in_words(:l) == "blowdown 440.0 l"
}

test "an hour with no estimate adds only its blowdown" {
  hours = [
    hour_row(0, 100, 60, Readings { makeup: 400, basin: 1000 }),
    hour_row(1, 0.5, 60, Readings {}),
  ]
  expect total(hours, :l).in_words(:l) == "makeup 250.0 l, blowdown 100.5 l, evaporation 150.0 l"
}

test "many tenths add up exactly" {
  hours = List.filled(1000, hour_row(0, 0.1, 60, Readings { makeup: 1, basin: 3 }))
  expect total(hours, :l) == Volumes { makeup: 3000, blowdown: 1000, evaporation: 2000 }
}

// An hour whose blowdown is this many tenths of a litre.
fn losing(tenths: Int) -> Row { hour_row(0, 6000, balance.Flow.units(tenths), Readings {}) }

test "a total is exact up to the limit, and past it is said to be rough" {
  expect total([losing(999_999_999_999_998), losing(1)], :l).in_words(:l)
    == "blowdown 99999999999999.9 l"
  expect total([losing(999_999_999_999_999), losing(1)], :l).in_words(:l)
    == "blowdown about 100000000000000 l"

  // These add up to 179999999999999999.7 litres, which was once given as 180000000000000000.0.
  expect total(List.filled(3, losing(599_999_999_999_999_999)), :l).in_words(:l)
    == "blowdown about 180000000000000000 l"
}

test "cubic metres are added as they're printed" {
  expect total(List.filled(3, losing(2465)), :m3).in_words(:m3) == "blowdown 0.741 m3"

  trickle = hour_row(0, 0.4, 60, Readings { makeup: 400, basin: 1800 })
  expect total(List.filled(3, trickle), :m3).in_words(:m3) == "blowdown 0.000 m3"
}

test "a total in cubic metres is said to be rough from 100 billion" {
  nearly = losing(999_999_999_999_990)
  expect total([nearly, losing(4)], :m3).in_words(:m3) == "blowdown 99999999999.999 m3"
  expect total([nearly, losing(5)], :m3).in_words(:m3) == "blowdown about 100000000000.000 m3"
}
