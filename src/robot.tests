import ./samples { moving, new_robot, row_1, small, stopped, stretch }

const job = Job { row: row_1, stretch: stretch(5000, 9000), reached: 0 }

// Its job is order number 2.
fn with_job() -> Robot {
  var ada = new_robot("ada")
  for number in 0..=1 { ada.hear(stopped(number, :yard)) }
  ada.assign(:pick(job))
  ada
}

test "an order is sent once, and ends when the robot reports that it has stopped" {
  var ada = with_job()
  expect ada.poll().order == :pick(Pick { row: 1, from_cm: 5000, to_cm: 9000 })
  ada.hear(moving(2, :row(row_1, 700)))
  expect ada.poll().order is none and ada.task == :pick(Job { ..job, reached: 700 })
  ada.hear(stopped(2, :row(row_1, 9000)))
  expect ada.is_ready() and ada.task is :idle
}

test "an order that got no answer is canceled, and its task is kept until the robot confirms" {
  var ada = with_job()
  ada.miss(1s, 10s)
  expect ada.poll() == Poll { robot: "ada", number: 3, order: :stop }
  ada.hear(each(stopped(1, :yard), stopped(2, :yard), moving(3, :yard)))
  expect ada.task == :pick(job) and ada.poll().order == :stop
  ada.hear(stopped(3, :yard))
  expect ada.is_ready()
}

test "a few missed polls don't interrupt a job, but silence does" {
  var ada = with_job()
  ada.hear(moving(2, :yard))
  for _ in 0..9 { ada.miss(1s, 10s) }
  expect ada.contact is :overdue and ada.poll().order is none and not ada.remove()
  ada.miss(1s, 10s)
  expect ada.contact is :silent and ada.poll().order == :stop and ada.task == :pick(job)

  expect ada.remove()
  ada.miss(1h, 10s)
  expect ada.contact is :removed and ada.task is :idle and ada.place() is none
  ada.hear(stopped(ada.number, :yard))
  expect ada.is_ready()
}

test "a robot that has lost its memory, or has had another keeper's orders, is stopped" {
  var ada = with_job()
  ada.hear(moving(2, :yard))
  (theirs, next) = each((0, 3), (500, 501))
  ada.hear(stopped(theirs, :yard))
  expect ada.poll() == Poll { robot: "ada", number: next, order: :stop }
}

// With the small battery, 1 Wh makes a full measurement.
test "driving and picking are learned apart" {
  var ada = with_job()
  ada.hear(moving(2, :yard, 10_000, capacity: small))
  ada.hear(moving(2, :row(row_1, 5000), 10_000 - 60 * 18, capacity: small))
  expect ada.driving.rate == 18 and ada.picking.rate == 100

  // This is some of each, so it's left out.
  ada.hear(moving(2, :row(row_1, 5100), 5000, capacity: small))
  ada.hear(moving(2, :row(row_1, 5100), 4500, capacity: small))
  ada.hear(moving(2, :row(row_1, 6100), 3500, capacity: small))
  expect ada.driving.rate == 18 and ada.picking.rate == 150
}

test "rolling on past a job's end isn't learned as picking" {
  var ada = with_job()
  ada.hear(moving(2, :row(row_1, 8000), 10_000, capacity: small))
  ada.hear(stopped(2, :row(row_1, 9087), 9000, capacity: small))
  expect ada.picking.rate == 100
}

test "a measurement goes on across a missed poll, but not across a silence" {
  (unheard_for, rate) = each((1s, 18), (10s, 10))
  var ada = with_job()
  ada.hear(moving(2, :yard, 10_000, capacity: small))
  ada.miss(unheard_for, 10s)
  ada.hear(moving(ada.number, :row(row_1, 5000), 10_000 - 60 * 18, capacity: small))
  expect ada.driving.rate == rate
}

test "until driving has been measured, it's costed as picking, but only for caution" {
  var ada = Robot.new("ada", 0, driving: Gauge.new(10), picking: Gauge.new(100))
  ada.hear(stopped(1, each(:yard, :row(row_1, 0))))
  expect ada.budget()?.driving == 10 and ada.cautious_budget()?.driving == 100
}

test "an answer from before an order doesn't confirm it" {
  var ada = with_job()
  ada.hear(stopped(1, :yard))
  expect ada.task == :pick(job) and not ada.is_ready()
}

test "a stop has a number of its own, which it keeps when it's repeated" {
  var ada = with_job()
  for _ in 0..each(1, 2) { ada.stop() }
  ada.hear(stopped(2, :yard))
  expect ada.task == :pick(job) and ada.poll() == Poll { robot: "ada", number: 3, order: :stop }
}

test "nothing is learned from a drive that began on charge" {
  var ada = with_job()
  ada.hear(moving(2, :dock(1), 10_000, capacity: small))
  ada.hear(moving(2, :row(row_1, 5000), 10_000 - 60 * 18, capacity: small))
  expect ada.driving.rate == 10
}

test "a first answer confirms nothing, and the robot is stopped under a higher number" {
  var ada = new_robot("ada")
  theirs = each(1, 2, 500)
  ada.hear(stopped(theirs, :yard))
  expect ada.is_unlocated()
    and ada.poll() == Poll { robot: "ada", number: theirs + 1, order: :stop }
  ada.hear(stopped(theirs + 1, :yard))
  expect ada.is_ready() and not ada.is_unlocated()
}
