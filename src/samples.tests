// Values that several modules' tests use.
import /share/field { Centimeters, MilliwattHours, Percent, Place, Row, Stretch }
import ./robot { Reading, Report, Robot }

pub const row_1 = Row { number: 1, mouth: 1000, length: 10_000 }
pub const row_2 = Row { number: 2, mouth: 1200, length: 10_000 }

pub const full = 100_000

pub fn stretch(from: Centimeters, to: Centimeters) -> Stretch { Stretch { from, to } }

// It keeps a tenth of its battery in reserve, and can pick about seven rows on the rest.
pub fn new_robot(name: Str) -> Robot { Robot.new(name, full / 10, driving: 10, picking: 100) }

pub fn stopped(
  number: Int,
  place: Place,
  charge: MilliwattHours = full,
  tray: Percent = 0,
) -> Report {
  Report { number, is_stopped: true, reading: Reading { place, charge, capacity: full, tray } }
}

pub fn moving(
  number: Int,
  place: Place,
  charge: MilliwattHours = full,
  tray: Percent = 0,
) -> Report {
  Report { ..stopped(number, place, charge, tray), is_stopped: false }
}
