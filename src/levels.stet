// The levels of charge that the keeper goes by, from the lowest to the highest.
import /share/field { MilliwattHours }
import ./energy { error_percent }
import ./report { Reading }

// A robot that waits for a dock like this is in danger. A rested one isn't waiting for a dock,
// however large the reserve is.
pub fn is_running_out(reading: Reading, reserve: MilliwattHours) -> Bool {
  reading.charge * 2 < reserve and not is_rested(reading)
}

fn is_half_charged(reading: Reading) -> Bool { reading.charge * 2 >= reading.capacity }

// It's worth sending to another row before its next visit to a dock.
pub fn is_fit_for_another_row(reading: Reading) -> Bool {
  reading.tray <= 50 and is_half_charged(reading)
}

// A dock would only top it up.
pub fn is_unloaded_and_half_charged(reading: Reading) -> Bool {
  reading.tray == 0 and is_half_charged(reading)
}

// With --quick-unload, this is enough to go back to work on.
const well_charged_percent = 60

pub fn is_well_charged(reading: Reading) -> Bool {
  reading.charge * 100 >= reading.capacity * well_charged_percent
}

// It has had all that it must from a dock.
pub fn can_set_out(reading: Reading, quick_unload: Bool) -> Bool {
  if quick_unload { reading.tray == 0 and is_well_charged(reading) } else { is_rested(reading) }
}

// Charging slows down near the top, and the dock is better given to another robot.
const rested_percent = 90

pub fn rested_charge(capacity: MilliwattHours) -> MilliwattHours { capacity * rested_percent / 100 }

pub fn is_rested(reading: Reading) -> Bool {
  reading.tray == 0 and reading.charge >= rested_charge(reading.capacity)
}

// If the reading is low, a sound dock has nothing more to give it.
pub fn may_be_full(reading: Reading) -> Bool {
  reading.tray == 0 and reading.charge * 100 >= reading.capacity * (100 - error_percent)
}
