import /share/field { Percent }
import ./samples { full, stopped }

fn reading_of(charge: MilliwattHours, tray: Percent = 0) -> Reading {
  stopped(1, :yard, charge, tray).reading
}

test "each level begins exactly at its charge" {
  (short, is_reached) = each((0, true), (1, false))
  expect is_running_out(reading_of(5000 - short), reserve: 10_000) != is_reached
  expect is_fit_for_another_row(reading_of(50_000 - short)) == is_reached
  expect is_unloaded_and_half_charged(reading_of(50_000 - short)) == is_reached
  expect is_well_charged(reading_of(60_000 - short)) == is_reached
  expect is_rested(reading_of(90_000 - short)) == is_reached
  expect may_be_full(reading_of(99_000 - short)) == is_reached
}

test "a robot with fruit may be well charged or fit for another row, but nothing more" {
  tray = each(1, 50, 51)
  laden = reading_of(full, tray)
  expect is_well_charged(laden) and is_fit_for_another_row(laden) == (tray <= 50)
  expect not is_unloaded_and_half_charged(laden) and not can_set_out(laden, quick_unload: true)
  expect not is_rested(laden) and not may_be_full(laden)
}
