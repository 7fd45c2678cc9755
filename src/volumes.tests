import ./balance { Readings }

expect total([]) == Volumes { makeup: 0, blowdown: 0, evaporation: 0 }

test "hours with no estimate aren't said to have used no makeup" {
  expect total([Hour(0, 440, 60, Readings {})]).in_words() == "blowdown 440.0 l"
}

test "an hour with no estimate adds only its blowdown" {
  hours = [Hour(0, 100, 60, Readings { makeup: 400, basin: 1000 }), Hour(1, 0.5, 60, Readings {})]
  expect total(hours).in_words() == "makeup 250.0 l, blowdown 100.5 l, evaporation 150.0 l"
}

test "many tenths add up exactly" {
  hours = List.filled(1000, Hour(0, 0.1, 60, Readings { makeup: 1, basin: 3 }))
  expect total(hours) == Volumes { makeup: 3000, blowdown: 1000, evaporation: 2000 }
}
