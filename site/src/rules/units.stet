// The units that a pressure is written in. The weather itself is always worked out in hectopascals.
import json { Json }

pub table Unit | label: Str | symbol: Str {
  hectopascals | "hPa"      | "hPa"
  inches       | "Inches"   | "inHg"
}

pub Unit is Json

// A pressure as it's written. `count` is in whole hectopascals, or in hundredths of an inch.
pub data Reading { unit: Unit, count: Size }

// A hundredth of an inch of mercury, in millionths of a hectopascal.
const hundredth = 338_639
const million = 1_000_000

// A pressure on the scale of a reading's count, before any rounding.
pub fn Unit.measure(self, hectopascals: F64) -> F64 {
  if self == :inches { hectopascals / (F64(hundredth) / F64(million)) } else { hectopascals }
}

// The nearest reading to the exact pressure at some place.
pub fn Unit.read(self, hectopascals: F64) -> Reading {
  Reading { unit: self, count: @measure(hectopascals).round().to_int_clamped() }
}

// The same for a center's pressure or an interval, which is whole, and so allows a proof.
pub fn Unit.read_whole(self, hectopascals: Size) -> Reading {
  claim result.unit == self
  claim if self == :hectopascals { result.count == hectopascals }
  claim if self == :inches {
    -338_639 < 2 * (result.count * 338_639 - hectopascals * 1_000_000) < 338_639
  }

  if self == :hectopascals { return Reading { unit: self, count: hectopascals } }
  Reading { unit: self, count: (hectopascals * million + hundredth / 2) / hundredth }
}

// The number alone, as the map has it.
pub fn Reading.figure(self) -> Text {
  match @unit {
    :hectopascals => "{@count}"
    :inches => "{@count / 100}.{(@count % 100).zero_pad(2)}"
  }
}

pub fn Reading.words(self) -> Text { "{@figure()} {@unit.symbol}" }
