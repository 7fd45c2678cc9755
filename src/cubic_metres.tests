import ./balance { Flow, Readings, Seconds }
import ./events { Conductivity }
import ./fixtures { hour_row }

// The valve passes a litre a second, and the makeup reads 400.
fn hour_with(open: Seconds, basin: Conductivity?) -> Row {
  hour_row(0, open, 60, Readings { makeup: 400, basin })
}

fn in_a_line(row: Row) -> Text {
  [makeup(row), some(blowdown(row)), evaporation(row)]
    .map(volume => volume?.text() else "-")
    .join(" ")
}

test "blowdown is the printed litres to the nearest litre, and a half goes up" {
  expect blowdown(hour_with(246.4, none)) == 0.246
  expect blowdown(hour_with(246.5, none)) == 0.247
  expect blowdown(hour_with(246.45, none)) == 0.247
}

test "so is makeup, and evaporation is what's left" {
  expect in_a_line(hour_with(100, 1001.6)) == "0.250 0.100 0.150"
  expect in_a_line(hour_with(100, 1002)) == "0.251 0.100 0.151"

  // In litres, the evaporation is 1370.4 and 523.6.
  expect in_a_line(hour_with(546.5, 1403)) == "1.917 0.547 1.370"
  expect in_a_line(hour_with(246.4, 1250)) == "0.770 0.246 0.524"
}

test "there's no estimate without cycles, or if the blowdown comes to 0.000" {
  expect in_a_line(hour_with(300, none)) == "- 0.300 -"
  expect in_a_line(hour_with(each(0, 0.1, 0.4), 1800)) == "- 0.000 -"
}

test "a basin that's weaker than its makeup has no evaporation" {
  expect in_a_line(hour_with(246.5, 360)) == "0.247 0.247 0.000"
}

test "makeup is raised where the nearest figure would put the cycles above the ratio" {
  expect in_a_line(hour_with(246.5, 1200)) == "0.741 0.247 0.494"  // 739.5 l, at 3.00 cycles
  expect in_a_line(hour_with(101, 880)) == "0.223 0.101 0.122"     // 222.2 l, at 2.20
  expect in_a_line(hour_with(0.5, 1800)) == "0.005 0.001 0.004"    // 2.3 l, at 4.50
}

test "the largest figures in litres have their cubic metres" {
  most = hour_row(0, 6000, Flow.units(Int.max_value()), Readings { makeup: 1, basin: 1 })
  expect in_a_line(most) == "922337203685477.581 922337203685477.581 0.000"
  expect in_a_line(hour_with(0.5, 90_000_000_000_000_000))
    == "225000000000.000 0.001 224999999999.999"
}
