import /share/field { Place }
import ./account { account }
import ./samples {
  full, harvest_with, moving, on_second_job, pick, round, row_1, row_2, row_of_80_m, stopped,
  stretch,
}
import ./task { Job }

fn picking_far_half() -> Harvest {
  var harvest = harvest_with([:yard])
  job = Job { row: row_1, stretch: stretch(5000, 10_000), reached: 0 }
  _ = harvest.fleet.try_assign(0, :pick(job))
  harvest
}

test "only what a robot has passed while picking is crossed off" {
  var harvest = picking_far_half()
  harvest.record([moving(2, :row(row_1, 4000))], 1s, 10s)
  expect not harvest.crop.rows[0].is_started()

  harvest.record([moving(2, :row(row_1, 6000))], 20s, 10s)
  harvest.record([stopped(2, :row(row_1, 7000))], 300s, 10s)
  expect harvest.crop.rows[0].unpicked == [stretch(0, 5000), stretch(7000, 10_000)]
  expect harvest.duties[0].picked == 2000

  sheet = harvest.duties[0].timesheet
  expect sheet.spent(:waiting) == 1s and sheet.spent(:driving) == 20s
  expect sheet.spent(:picking) == 300s
}

test "what a silent robot may have picked isn't crossed off until it answers" {
  var harvest = picking_far_half()
  harvest.record([moving(2, :row(row_1, 6000))], 1s, 10s)
  harvest.record([none], 1h, 10s)
  expect harvest.crop.rows[0].length_left() == 9000

  harvest.record([stopped(3, :row(row_1, 10_000))], 1s, 10s)
  expect harvest.crop.rows[0].length_left() == 5000
}

test "nothing is crossed off past a job's end, in another row, or for a robot with no job" {
  var harvest = harvest_with([:yard, :yard])
  job = Job { row: row_1, stretch: stretch(5000, 6000), reached: 0 }
  expect harvest.fleet.try_assign(1, :pick(job))
  harvest.record([stopped(1, :row(row_1, 9000)), moving(2, :row(row_2, 7000))], 1s, 10s)
  expect harvest.crop == Crop.new(harvest.field)

  harvest.record([none, stopped(2, :row(row_1, 6010))], 1s, 10s)
  expect harvest.crop.rows[0].unpicked == [stretch(0, 5000), stretch(6000, 10_000)]
  expect harvest.duties.map(duty => duty.picked) == [0, 1000]
}

test "what one wrong answer crossed off is put back by the next" {
  var harvest = on_second_job(row_of_80_m, 500)
  for depth in [1500, each(4520, 8000), 1540] {
    expect round(edit harvest, [moving(3, :row(row_of_80_m, depth))]).orders == [none]
  }

  expect harvest.duties[0].picked == 1540 and account(harvest).contains("Left to pick: 64.6 m")
  expect round(edit harvest, [stopped(3, :row(row_of_80_m, 2400), tray: 100)]).orders
    == [:leave_row]
  expect round(edit harvest, [stopped(4, :yard)]).orders == [pick(1, stretch(2400, 8000))]
}

test "a wrong answer just before a restart is put right by the one that confirms the stop" {
  var harvest = on_second_job(row_of_80_m, 500)
  for depth in [1500, each(4520, 8000)] {
    _ = round(edit harvest, [moving(3, :row(row_of_80_m, depth))])
  }

  harvest.fleet.resume(200, full / 10)
  expect round(edit harvest, [stopped(4, :row(row_of_80_m, 1540))]).orders
    == [pick(1, stretch(1540, 8000))]
}

// These are close together, so that answers often fall near the job's ends and where it began.
type Depth = Int where 70 <= it <= 150
type Heard = in_row(Depth) | in_other_row(Depth) | on_headland | missed | restart

test "the crop and the account go by the last answer from a job's row, whatever came before" (
  stood: Depth,
  end: Depth,
  answers: List<Heard>,
) {
  (from, to) = (90, max(end, max(stood, 90) + 1))
  var harvest = harvest_with([:row(row_1, stood)])
  job = Job { row: row_1, stretch: stretch(from, to), reached: min(stood, from), stood }
  expect harvest.fleet.try_assign(0, :pick(job))

  var last = stood
  for heard in answers {
    place: Place? = match heard {
      :in_row(depth) => :row(row_1, depth)
      :in_other_row(depth) => :row(row_2, depth)
      :on_headland => :headland(500)
      :missed | :restart => none
    }

    if heard is :in_row(depth) { last = depth }
    if heard is :restart { harvest.fleet.resume(200, 0) }
    harvest.record([place.map(it => moving(harvest.robots()[0].number, it))], 1s, 10s)

    has_begun = last > from and (stood <= from or last > stood + 10 or last >= to)
    picked_to = if has_begun { min(last, to) } else { from }
    left: List<Stretch> = if has_begun {
      [stretch(0, from), stretch(picked_to, 10_000)]
    } else {
      [stretch(0, 10_000)]
    }

    expect harvest.crop.rows.map(crop => crop.unpicked) == [left, [stretch(0, 10_000)]]
    expect harvest.duties[0].picked == picked_to - from
  }
}

test "a new harvest clears the account, but keeps the fleet and its recalls" {
  var harvest = picking_far_half()
  harvest.record([stopped(2, :row(row_1, 7000))], 1s, 10s)
  harvest.duties[0].recall = :full_tray
  fleet_before = copy harvest.fleet
  expect harvest.begin_again()
  expect harvest.duties == [Duty { recall: :full_tray }] and harvest.fleet == fleet_before
}
