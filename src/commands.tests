import /share/wire { Order }
import ./planner
import ./robot { Report }
import ./samples { harvest_with, moving, row_1, stopped }

test "only a silent robot can be marked as found" {
  var harvest = harvest_with([:row(row_1, 500)])
  expect obey(edit harvest, "found ada") == "ada isn't silent, so nothing has changed."
  harvest.record([none], 10s, 10s)
  expect obey(edit harvest, "found eve") == "No robot has that name."
  expect obey(edit harvest, "found") == help and harvest.robots()[0].uses_row(1)
  expect obey(edit harvest, " found  ada ").starts_with("ada is off the field")
  expect not harvest.robots()[0].uses_row(1)
}

test "finish brings a picker home, and leaves the rest of its row" {
  var harvest = harvest_with([:yard])
  _ = planner.plan(edit harvest)
  _ = obey(edit harvest, "finish")
  steps: List<(Report, Order)> = [
    (moving(2, :row(row_1, 500)), :stop),
    (stopped(3, :row(row_1, 500)), :leave_row),
    (stopped(4, :headland(1000)), :go_to_yard),
    (stopped(5, :yard), :stop),
  ]
  for (report, order) in steps {
    expect not planner.is_over(harvest)
    harvest.record([report], 1s, 10s)
    _ = planner.plan(edit harvest)
    expect harvest.robots()[0].poll().order == order
  }

  expect planner.is_over(harvest) and harvest.crop.rows[0].length_left() == 9500
}
