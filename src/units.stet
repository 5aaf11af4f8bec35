// Clients send meters and degrees Celsius. The program keeps whole thousandths of them, so that its
// comparisons are exact.

pub type Millimeters = Int
pub type Millidegrees = Int
pub type Nanometers = Int

pub type Celsius = F64 where -273.15 <= it <= 1000.0

// The request's own type has limited `value` already.
pub fn to_thousandths(value: F64) -> Int { nearest_int(value * 1000.0) }

// An accuracy is kept more finely, and rounded up, so that no fix seems better than it was sent.
pub fn to_nanometers(meters: F64) -> Nanometers { nearest_int((meters * 1e9).ceil()) }

pub fn from_thousandths(count: Int) -> F64 { F64(count) / 1000.0 }

pub fn nearest_int(value: F64) -> Int {
  value.round().to_int() else panic("a measurement is out of range")
}

expect to_thousandths(5_412_345.678_49) == 5_412_345_678
expect to_thousandths(-1.005) == -1005
expect from_thousandths(2130) == 2.13
expect to_nanometers(0.05) == 50_000_000 and to_nanometers(0.050_000_000_000_001) > 50_000_000
