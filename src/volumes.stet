// Adds up the water of several hours.
import ./balance { Hour }

// In tenths of a litre. Those are whole numbers, which floats add exactly up to 2^53.
pub data Volumes { makeup: F64 = 0, blowdown: F64 = 0, evaporation: F64 = 0 }

Volumes is vector

// An empty figure adds nothing.
pub fn total(hours: [Hour]) -> Volumes {
  var sum = Volumes {}
  for hour in hours { sum += volumes_of(hour) }
  sum
}

fn volumes_of(hour: Hour) -> Volumes {
  Volumes {
    makeup: F64(hour.makeup?.units else 0),
    blowdown: F64(hour.blowdown.units),
    evaporation: F64(hour.evaporation?.units else 0),
  }
}

pub fn Volumes.in_words(self) -> Text {
  litres = self / 10

  // An estimate of makeup is never 0, so this is a total of hours that had none.
  if @makeup == 0 { return "blowdown {litres.blowdown.to_fixed(1)} l" }

  "makeup {litres.makeup.to_fixed(1)} l, blowdown {litres.blowdown.to_fixed(1)} l, "
    + "evaporation {litres.evaporation.to_fixed(1)} l"
}
