import ./samples { moving, new_robot, row_1, stopped, stretch }

const job = Job { row: row_1, stretch: stretch(5000, 9000), reached: 0 }

// Its job is order number 2.
pub fn with_job() -> Robot {
  var ada = new_robot("ada")
  for number in 0..=1 { ada.hear(stopped(number, :yard)) }
  ada.assign(:pick(job))
  ada
}

test "an order is sent once, and ends when the robot reports that it has stopped" {
  var ada = with_job()
  expect ada.poll().order == :pick(Pick { row: 1, from_cm: 5000, to_cm: 9000 })
  ada.hear(moving(2, :row(row_1, 700)))
  expect ada.poll().order is none and ada.task == :pick(Job { ..job, reached: 700 })
  ada.hear(stopped(2, :row(row_1, 9000)))
  expect ada.is_ready() and ada.task is :idle
}

test "an order that got no answer is canceled, and its task is kept until the robot confirms" {
  var ada = with_job()
  ada.miss(1s, 10s)
  expect ada.poll() == Poll { robot: "ada", number: 3, order: :stop }
  ada.hear(each(stopped(1, :yard), stopped(2, :yard), moving(3, :yard)))
  expect ada.task == :pick(job) and ada.poll().order == :stop
  ada.hear(stopped(3, :yard))
  expect ada.is_ready()
}

test "a few missed polls don't interrupt a job, but silence does" {
  var ada = with_job()
  ada.hear(moving(2, :yard))
  for _ in 0..9 { ada.miss(1s, 10s) }
  expect ada.contact is :overdue and ada.poll().order is none and not ada.remove()
  ada.miss(1s, 10s)
  expect ada.contact is :silent and ada.poll().order == :stop and ada.task == :pick(job)

  expect ada.remove()
  ada.miss(1h, 10s)
  expect ada.contact is :removed and ada.task is :idle and ada.place() is none
  ada.hear(stopped(ada.number, :yard))
  expect ada.is_ready()
}

test "a robot that has lost its memory, or has had another keeper's orders, is stopped" {
  var ada = with_job()
  ada.hear(moving(2, :yard))
  (theirs, next) = each((0, 3), (500, 501))
  ada.hear(stopped(theirs, :yard))
  expect ada.poll() == Poll { robot: "ada", number: next, order: :stop }
}

test "an answer from before an order doesn't confirm it" {
  var ada = with_job()
  ada.hear(stopped(1, :yard))
  expect ada.task == :pick(job) and not ada.is_ready()
}

test "a stop has a number of its own, which it keeps when it's repeated" {
  var ada = with_job()
  for _ in 0..each(1, 2) { ada.stop() }
  ada.hear(stopped(2, :yard))
  expect ada.task == :pick(job) and ada.poll() == Poll { robot: "ada", number: 3, order: :stop }
}

test "a first answer confirms nothing, and the robot is stopped under a higher number" {
  var ada = new_robot("ada")
  theirs = each(1, 2, 500)
  ada.hear(stopped(theirs, :yard))
  expect ada.is_unlocated()
    and ada.poll() == Poll { robot: "ada", number: theirs + 1, order: :stop }
  ada.hear(stopped(theirs + 1, :yard))
  expect ada.is_ready() and not ada.is_unlocated()
}
