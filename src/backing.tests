// Jobs that begin by backing up, from the plan to what they cross off and teach.
import /share/field { Centimeters, Row }
import ./harvest { Harvest }
import ./samples {
  at, full, harvest_with, moving, on_second_job, pick, round, row_1, stopped, stretch,
}
import ./task { Job }

const short_row = Row { number: 1, mouth: 1000, length: 4000 }
const row_of_20_m = Row { number: 1, mouth: 1000, length: 2000 }

// A lone robot is picking from the mouth of the short row to here, under order number 2.
fn picking_to(end: Centimeters) -> Harvest {
  var harvest = harvest_with([:yard], rows: [short_row])
  job = Job { row: short_row, stretch: stretch(0, end), reached: 0 }
  expect harvest.fleet.try_assign(0, :pick(job))
  harvest
}

test "a picker that stops up to a meter past its job carries on without leaving the row" {
  var harvest = picking_to(500)
  depth = each(503, 600, 601)
  expect round(edit harvest, [stopped(2, :row(short_row, depth))]).orders
    == [if depth == 601 { :leave_row } else { pick(1, stretch(500, 4000)) }]
}

test "a robot backs up before it goes on to the next stretch, unless another is too close behind" {
  (behind, expected) = each((2799, stretch(3000, 3110)), (2800, stretch(3120, 10_000)))
  var harvest = harvest_with([at(3100), at(behind)], rows: [row_1])
  for picked in [stretch(0, 3000), stretch(3110, 3120)] { harvest.crop.rows[0].mark_picked(picked) }
  expect round(edit harvest, [stopped(1, at(3100)), stopped(1, at(behind))]).orders[0]
    == pick(1, expected)
}

test "a job that backs up is crossed off once the robot is over 10 cm deeper than it stood" {
  var harvest = picking_to(500)
  _ = round(edit harvest, [stopped(2, :row(short_row, 600))])
  for depth in [600, 500, 610] { _ = round(edit harvest, [moving(3, :row(short_row, depth))]) }
  expect harvest.crop.rows[0].length_left() == 3500
  _ = round(edit harvest, [moving(3, :row(short_row, 611))])
  expect harvest.crop.rows[0].length_left() == 3389
}

test "a robot that never got its job may slip 10 cm without any of it being crossed off" {
  (depth, from) = each((591, 500), (600, 500), (601, 601))
  var harvest = on_second_job(row_of_20_m, 590)
  expect round(edit harvest, [none]).orders == [:stop]
  expect round(edit harvest, [stopped(4, :row(row_of_20_m, depth))]).orders
    == [pick(1, stretch(from, 2000))]
  expect harvest.crop.rows[0].length_left() == 2000 - from
}

test "nothing is crossed off for a robot that reboots while it's backing up" {
  var harvest = picking_to(500)
  _ = round(edit harvest, [stopped(2, :row(short_row, 600))])
  for depth in [600, 550] {
    expect round(edit harvest, [moving(3, :row(short_row, depth))]).orders == [none]
  }

  expect round(edit harvest, [stopped(4, :row(short_row, 550))]).orders == [:stop]
  expect round(edit harvest, [stopped(5, :row(short_row, 550))]).orders
    == [pick(1, stretch(500, 4000))]
  expect harvest.crop.rows[0].length_left() == 3500
}

test "the meter that's picked after backing up isn't learned as driving" {
  var harvest = picking_to(500)
  _ = round(edit harvest, [stopped(2, :row(short_row, 600))])
  _ = round(edit harvest, [moving(3, :row(short_row, 500))])
  _ = round(edit harvest, [moving(3, :row(short_row, 600), full - 10_000)])
  expect harvest.robots()[0].driving.rate == 10
}
