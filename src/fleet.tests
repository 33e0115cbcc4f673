import ./samples { add_unheard, full, harvest_with, moving, row_1, row_2, stopped, stretch }

fn pick(from: Centimeters, to: Centimeters, stood: Centimeters = 0) -> Task {
  :pick(Job { row: row_1, stretch: stretch(from, to), reached: min(stood, from), stood })
}

test "a job is refused unless the charge covers it, the way home and the reserve" {
  var fleet = harvest_with([:yard]).fleet
  needed = 10 * 10 + 100 * 100 + 110 * 10 + 10_000
  fleet.hear(0, stopped(1, :yard, needed - 1))
  expect not fleet.try_assign(0, pick(0, 10_000))
  fleet.hear(0, stopped(1, :yard, needed))
  expect fleet.try_assign(0, pick(0, 10_000))
}

test "a second picker may follow the first, and stays a gap behind it" {
  var fleet = harvest_with([:yard, :yard]).fleet
  expect fleet.try_assign(0, pick(5000, 10_000))
  expect not fleet.allows(1, pick(0, 100))
  fleet.hear(0, moving(2, :row(row_1, 3000)))
  expect not fleet.allows(1, pick(0, 2800))
  expect fleet.allows(1, pick(0, 2799))
}

test "a robot leaves only when those behind it are out, and nobody enters meanwhile" {
  var fleet = harvest_with([:row(row_1, 8000), :row(row_1, 3000), :yard]).fleet
  expect not fleet.allows(0, :leave_row(row_1, 8000))
  expect not fleet.allows(0, :go_to_yard)
  expect fleet.try_assign(1, :leave_row(row_1, 3000))
  expect not fleet.allows(2, pick(0, 100))
  expect fleet.allows(0, pick(8000, 9000, stood: 8000))  // These two move apart.

  fleet.hear(1, stopped(2, :headland(1000)))
  expect fleet.try_assign(0, :leave_row(row_1, 8000))
  expect not fleet.allows(2, pick(0, 100))
}

test "a robot can't be sent to a stretch that begins over a meter behind it, or to another row" {
  fleet = harvest_with([:row(row_1, 3000), :row(row_2, 3000)]).fleet
  expect not fleet.allows(0, pick(2899, 5000, stood: 3000))
  expect fleet.allows(0, pick(2900, 5000, stood: 3000))
  expect fleet.allows(0, pick(3000, 5000, stood: 3000))
  expect not fleet.allows(1, pick(0, 100))
}

test "a dock stays taken until its robot reports from elsewhere" {
  var fleet = harvest_with([:dock(1), :yard]).fleet
  expect fleet.try_assign(0, :go_to_yard)
  fleet.hear(0, moving(2, :dock(1)))
  expect not fleet.allows(1, :dock(1)) and fleet.allows(1, :dock(2))
  fleet.miss(0, 24h, 10s)
  expect not fleet.allows(1, :dock(1))
  fleet.hear(0, stopped(3, :yard))
  expect fleet.allows(1, :dock(1))
}

test "a dock is held for a robot that may be on its way there" {
  var fleet = harvest_with([:yard, :yard]).fleet
  expect fleet.try_assign(0, :dock(1))
  fleet.miss(0, 24h, 10s)
  fleet.resume(200, 0)
  fleet.hear(1, stopped(2, :yard))
  expect not fleet.allows(1, :dock(1))
  expect fleet.remove(0) and fleet.allows(1, :dock(1))
}

test "a silent robot blocks its whole row until it's found, and no other row" {
  var fleet = harvest_with([:row(row_1, 9000), :yard]).fleet
  expect fleet.allows(1, pick(0, 100))
  fleet.miss(0, 10s, 10s)
  expect not fleet.allows(1, pick(0, 100))
  expect fleet.allows(1, :pick(Job { row: row_2, stretch: stretch(0, 100), reached: 0 }))
  expect fleet.remove(0) and fleet.allows(1, pick(0, 10_000))
}

test "a robot that has never answered blocks every row and dock" {
  var harvest = harvest_with([:yard])
  add_unheard(edit harvest)
  expect not harvest.fleet.allows(0, pick(0, 100)) and not harvest.fleet.allows(0, :dock(1))
}

test "a resumed fleet goes by the new gap, whether that's wider or narrower" {
  var fleet = harvest_with([:row(row_1, 3000), :yard]).fleet
  gap = each(50, 500)
  fleet.resume(gap, full / 10)
  fleet.hear(0, stopped(2, :row(row_1, 3000)))
  fleet.hear(1, stopped(2, :yard))
  expect not fleet.allows(1, pick(0, 3000 - gap)) and fleet.allows(1, pick(0, 2999 - gap))
}

test "a resumed fleet goes by the new reserve, whether that's higher or lower" {
  var fleet = harvest_with([:yard]).fleet
  reserve = each(0, full / 2)
  fleet.resume(200, reserve)
  needed = 10 * 10 + 100 * 100 + 110 * 10 + reserve
  fleet.hear(0, stopped(2, :yard, needed - 1))
  expect not fleet.allows(0, pick(0, 10_000))
  fleet.hear(0, stopped(2, :yard, needed))
  expect fleet.allows(0, pick(0, 10_000))
}

test "after a restart, a robot blocks its row until it answers, whether or not it was silent" {
  var fleet = harvest_with([:row(row_1, 9000), :yard]).fleet
  was_silent = each(false, true)
  if was_silent { fleet.miss(0, 10s, 10s) }
  fleet.resume(200, 0)
  fleet.hear(1, stopped(2, :yard))
  expect not fleet.allows(1, pick(0, 100)) and (fleet.robots[0].contact is :silent) == was_silent
  fleet.hear(0, stopped(2, :row(row_1, 9000)))
  expect fleet.allows(1, pick(0, 100))
}

test "a job ends a gap short of a robot that's standing ahead, or that was pushed back" {
  var fleet = harvest_with([:row(row_1, 3000), :yard]).fleet
  expect not fleet.allows(1, pick(0, 2800)) and fleet.allows(1, pick(0, 2799))
  expect fleet.try_assign(0, pick(3000, 10_000, stood: 3000))
  fleet.hear(0, moving(2, :row(row_1, 2000)))
  expect not fleet.allows(1, pick(0, 1800)) and fleet.allows(1, pick(0, 1799))
}

test "a robot on an unknown order blocks every row and dock, until it stops or is found" {
  var fleet = harvest_with([:yard, :yard, :row(row_2, 500)]).fleet
  tasks: List<(Size, Task)> = [(1, pick(0, 100)), (1, :dock(1)), (2, :leave_row(row_2, 500))]
  fleet.hear(0, moving(7, :headland(300)))
  expect not tasks.any(((index, task)) => fleet.allows(index, task))

  fleet.miss(0, 10s, 10s)
  expect not tasks.any(((index, task)) => fleet.allows(index, task))

  if each(true, false) { fleet.hear(0, stopped(8, :headland(400))) } else { expect fleet.remove(0) }
  expect tasks.all(((index, task)) => fleet.allows(index, task))
}

test "a robot that has only rebooted keeps its task, and blocks nothing more" {
  var fleet = harvest_with([:yard, :yard]).fleet
  expect fleet.try_assign(0, pick(0, 100))
  fleet.hear(0, stopped(3, :yard))
  expect fleet.robots[0].task == pick(0, 100) and fleet.allows(1, :dock(1))
}

test "a job that backs up has to end deeper than the robot stands, and to say where that is" {
  fleet = harvest_with([:row(row_1, 3000)]).fleet
  expect not fleet.allows(0, pick(2950, 3000, stood: 3000))
  expect not fleet.allows(0, pick(2950, 3001, stood: 2950))
  expect fleet.allows(0, pick(2950, 3001, stood: 3000))
}

test "backing up counts in a job's cost" {
  var fleet = harvest_with([:yard]).fleet
  needed = 1 * 10 + 5 * 100 + 20 * 10 + 10_000
  fleet.hear(0, stopped(1, :row(row_1, 600), needed - 1))
  expect not fleet.allows(0, pick(500, 1000, stood: 600))
  fleet.hear(0, stopped(1, :row(row_1, 600), needed))
  expect fleet.allows(0, pick(500, 1000, stood: 600))
}

test "backing up stays more than the gap from a robot behind, and from the end of its job" {
  is_picking = each(false, true)
  var fleet =
    harvest_with([:row(row_1, 3050), :row(row_1, if is_picking { 0 } else { 2800 })]).fleet
  if is_picking { expect fleet.try_assign(1, pick(0, 2800)) }
  expect not fleet.allows(0, pick(3000, 5000, stood: 3050))
  expect fleet.allows(0, pick(3001, 5000, stood: 3050))
}

test "the row behind a robot that backs up stays its own until it's 11 cm deeper than it stood" {
  var fleet = harvest_with([:row(row_1, 3100), :yard]).fleet
  expect fleet.try_assign(0, pick(3000, 5000, stood: 3100))
  fleet.hear(0, moving(2, :row(row_1, 3110)))
  expect not fleet.allows(1, pick(0, 2800)) and fleet.allows(1, pick(0, 2799))
  fleet.hear(0, moving(2, :row(row_1, 3111)))
  expect fleet.allows(1, pick(0, 2900))
}

test "a stuck robot takes no task and blocks its whole row, across a restart, until it's freed" {
  var fleet = harvest_with([:row(row_1, 9000), :yard]).fleet
  fleet.mark_stuck(0)
  fleet.resume(200, 0)
  fleet.hear(0, stopped(2, :row(row_1, 9000)))
  fleet.hear(1, stopped(2, :yard))
  expect not fleet.allows(0, :leave_row(row_1, 9000)) and not fleet.allows(1, pick(0, 100))
  expect fleet.free(0) and not fleet.free(0)
  expect fleet.allows(0, :leave_row(row_1, 9000)) and fleet.allows(1, pick(0, 100))
}

test "nobody is given fruit from another's job, though that robot has said that it's past there" {
  var fleet = harvest_with([:yard, :yard]).fleet
  expect fleet.try_assign(0, pick(500, 8000))
  for place in [Place.row(row_1, 4520), :headland(900)] { fleet.hear(0, moving(2, place)) }
  expect not fleet.allows(1, pick(0, 501)) and fleet.allows(1, pick(0, 500))
}
