// With the small battery, 1 Wh makes a full measurement.
import ./robot { Robot, with_job }
import ./samples { moving, row_1, small, stopped }

test "driving and picking are learned apart" {
  var ada = with_job()
  ada.hear(moving(2, :yard, 10_000, capacity: small))
  ada.hear(moving(2, :row(row_1, 5000), 10_000 - 60 * 18, capacity: small))
  expect ada.driving.rate == 18 and ada.picking.rate == 100

  // This is some of each, so it's left out.
  ada.hear(moving(2, :row(row_1, 5100), 5000, capacity: small))
  ada.hear(moving(2, :row(row_1, 5100), 4500, capacity: small))
  ada.hear(moving(2, :row(row_1, 6100), 3500, capacity: small))
  expect ada.driving.rate == 18 and ada.picking.rate == 150
}

test "rolling on past a job's end isn't learned as picking" {
  var ada = with_job()
  ada.hear(moving(2, :row(row_1, 8000), 10_000, capacity: small))
  ada.hear(stopped(2, :row(row_1, 9087), 9000, capacity: small))
  expect ada.picking.rate == 100
}

test "a measurement goes on across a missed poll, but not across a silence" {
  (unheard_for, rate) = each((1s, 18), (10s, 10))
  var ada = with_job()
  ada.hear(moving(2, :yard, 10_000, capacity: small))
  ada.miss(unheard_for, 10s)
  ada.hear(moving(ada.number, :row(row_1, 5000), 10_000 - 60 * 18, capacity: small))
  expect ada.driving.rate == rate
}

test "nothing is learned from a drive that began on charge" {
  var ada = with_job()
  ada.hear(moving(2, :dock(1), 10_000, capacity: small))
  ada.hear(moving(2, :row(row_1, 5000), 10_000 - 60 * 18, capacity: small))
  expect ada.driving.rate == 10
}

test "until driving has been measured, it's costed as picking, but only for caution" {
  var ada = Robot.new("ada", 0, driving: Gauge.new(10), picking: Gauge.new(100))
  ada.hear(stopped(1, each(:yard, :row(row_1, 0))))
  expect ada.budget()?.driving == 10 and ada.cautious_budget()?.driving == 100
}
