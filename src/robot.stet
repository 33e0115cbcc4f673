// What the keeper knows about one robot, and what it has told it to do.
//
// Polls get lost and arrive late, so a robot keeps its task, and with it the row or the dock that
// the task uses, until it confirms that it has stopped under the latest order number.
import bytes { Bytes }
import /share/field { Centimeters, MilliwattHours, Place }
import /share/wire { Pick, Poll }
import ./energy { Budget, Gauge, Rate }
import ./learning { learn }
import ./report { Reading, Report }
import ./task { Job, Phase, Task, Track, is_continued }

pub type Contact =
  | answering  // It answered the latest poll.
  | overdue    // It didn't, but it's too soon to raise the alarm.
  | silent
  | removed  // The supervisor has found it and carried it away.

pub type Robot {
  pub readonly name: Text,
  pub readonly reserve: MilliwattHours,
  pub readonly driving: Gauge,
  pub readonly picking: Gauge,
  pub readonly task: Task = :idle,
  pub readonly phase: Phase = :stopping,
  pub readonly number: Int = 1,
  pub readonly contact: Contact = :overdue,
  pub readonly unheard_for: Duration = 0s,
  // This is none until it first answers, and after it's removed.
  pub readonly reading: Reading? = none,
  // Someone may have their hands in it, so it's given no task, wherever it reports from.
  pub readonly is_stuck: Bool = false,
}
  claim if @is_stuck { @phase is :stopping | :at_rest }
  claim every method except [mark_stuck, free, remove] { @is_stuck == old @is_stuck }
  claim if @phase is :at_rest { @task is :idle }
  claim if @contact is :answering { @reading is not none }
  // An order only goes out straight after the report that it was based on.
  claim if @phase is :to_send { @contact is :answering }
  claim if @phase is :to_send and @task is :pick(job) {
    @reading is some(now) and is_covered(job, now, @driving.rate, @picking.rate, @reserve)
  }
  claim every method except [resume] { @reserve == old @reserve }
  claim every method { @name == old @name }
  // Only an answer can teach a rate, or confirm a stop.
  claim every method except [hear] { @driving == old @driving and @picking == old @picking }
  claim every method except [hear] {
    if @phase is :at_rest { old @phase is :at_rest }
  }
  // A number is never used for two orders, or an answer to the first could confirm the second.
  claim every method { @number > old @number or is_same_order(old self, self) }

pub Robot is Bytes

// The order can only have been taken or finished. It hasn't been replaced, or called off.
spec fn is_same_order(before: Robot, after: Robot) -> Bool {
  after.number == before.number and match after.phase {
    :to_send => before.phase is :to_send and after.task == before.task
    :under_way => before.phase is :to_send | :under_way
    :stopping => before.phase is :stopping
    :at_rest => true
  }
}

pub spec fn can_afford(robot: Robot, job: Job) -> Bool {
  robot.reading is some(now)
    and is_covered(job, now, robot.driving.rate, robot.picking.rate, robot.reserve)
}

// The first rule, written out from the spec without the code's arithmetic. Distances are in
// centimeters and rates are for a meter, hence the 100.
spec fn is_covered(
  job: Job,
  reading: Reading,
  driving: Rate,
  picking: Rate,
  reserve: MilliwattHours,
) -> Bool {
  way_out = match reading.place {
    :yard | :dock(_) => job.row.mouth + job.stretch.from
    :headland(along) => apart(along, job.row.mouth) + job.stretch.from
    :row(row, depth) if row.number == job.row.number => apart(depth, job.stretch.from)
    :row(row, depth) => depth + apart(row.mouth, job.row.mouth) + job.stretch.from
  }

  way_back = job.stretch.to + job.row.mouth
  picked = job.stretch.to - job.stretch.from
  cost = (way_out + way_back) * driving + picked * picking
  100 * reading.charge >= cost + 100 * reserve
}

spec fn apart(a: Int, b: Int) -> Int {
  if a < b { b - a } else { a - b }
}

pub fn Robot.new(name: Str, reserve: MilliwattHours, driving: Gauge, picking: Gauge) -> Robot {
  claim result.reserve == reserve
  claim result.reading is none and result.contact is :overdue

  Robot { name, reserve, driving, picking }
}

pub fn Robot.place(self) -> Place? { @reading?.place }

pub fn Robot.is_in_service(self) -> Bool { @contact is :answering and not @is_stuck }

pub fn Robot.is_ready(self) -> Bool { @phase is :at_rest and @is_in_service() }

// It may be hours before it moves, so nobody should wait for it.
pub fn Robot.needs_help(self) -> Bool { @contact is :silent or @is_stuck }

pub fn Robot.has_order_to_move(self) -> Bool { @phase is :to_send | :under_way }

pub fn Robot.is_on_job(self) -> Bool { @task is :pick(_) and @phase is :to_send | :under_way }

// Returns the latest reading, of a robot that's known to have given one.
pub fn Robot.known(self) -> Reading { @reading else panic("this robot has answered a poll") }

// It has never answered, and hasn't been found either.
fn Robot.is_stranger(self) -> Bool { @reading is none and @contact is not :removed }

// Nobody knows where it is, or where it's going, so it might be in any row or dock.
pub fn Robot.is_unlocated(self) -> Bool { @is_stranger() or @task is :unknown }

pub fn Robot.depth_in(self, row: Int) -> Centimeters? { (try @reading).place.depth_in(row) }

pub fn Robot.track_in(self, row: Int) -> Track? {
  track = try @task.track()
  if track.row == row { track } else { none }
}

// It was last seen in this row, or has been sent there.
pub fn Robot.uses_row(self, row: Int) -> Bool {
  @depth_in(row) is not none or @track_in(row) is not none
}

pub fn Robot.uses_dock(self, dock: Int) -> Bool { @task == :dock(dock) or @place() == :dock(dock) }

// This says whether the robot can afford a job.
pub fn Robot.budget(self) -> Budget? {
  Reading { place, charge, .. } = try @reading
  Budget { place, charge, reserve: @reserve, driving: @driving.rate, picking: @picking.rate }
}

// This says how much to ask of the robot.
pub fn Robot.cautious_budget(self) -> Budget? {
  (try @budget()).with_caution(@driving, @picking, @known().capacity)
}

// Returns the next poll for this robot. Any order but a stop is sent just once, so that a robot
// which comes back after an hour isn't given a job that was costed an hour ago.
pub fn Robot.poll(self) -> Poll {
  claim result.robot == @name and result.number == @number
  claim match result.order {
    some(:pick(sent)) => @task is :pick(job)
      and sent == Pick { row: job.row.number, from_cm: job.stretch.from, to_cm: job.stretch.to }
      and @contact is :answering
      and can_afford(self, job)
    some(:leave_row) => @task is :leave_row(_, _)
    some(:go_to_yard) => @task is :go_to_yard
    some(:dock(sent)) => @task == :dock(sent.dock)
    some(:stop) => true
    none => @phase is :under_way
  }

  claim if @phase is :stopping or @is_stuck { result.order == :stop }
  claim (result.order is none | some(:stop))
    == (@phase is not :to_send or @task is :idle | :unknown)

  order: wire.Order? = match @phase {
    :to_send => @task.order()
    :under_way => none
    :stopping | :at_rest => :stop
  }

  Poll { robot: @name, number: @number, order }
}

// Gives the robot a task. Whether the other robots allow that is for the fleet to say.
pub fn Robot.assign(edit self, task: Task) {
  proved require @is_ready()
  proved require if task is :pick(job) { can_afford(self, job) }
  claim @number > old @number
  claim self == Robot { ..old self, task, phase: :to_send, number: @number }

  @task = task
  @phase = :to_send
  @number += 1
}

pub fn Robot.stop(edit self) {
  // A stop that's repeated keeps its number, so that the robot's answer can catch up with it.
  claim if old @phase is :stopping { @number == old @number } else { @number > old @number }
  claim self == Robot { ..old self, phase: :stopping, number: @number }

  if @phase is :stopping { return }
  @phase = :stopping
  @number += 1
}

// Takes in the answer to a poll.
pub fn Robot.hear(edit self, report: Report) {
  claim is_task_after(old self, report, @task)
  claim (@phase is :at_rest) == confirms_stop(old self, report)
  claim @reading == report.reading and @contact is :answering and @phase is not :to_send
  claim @unheard_for == 0s

  // A robot that's on some other order is told to stop, under a number that it will take.
  claim if report.number != old @number { @phase is :stopping and @number > report.number }

  // An earlier keeper's order may still be on its way, numbered one above the robot's own. So a
  // robot blocks everything until it has stopped under a number that it didn't come with.
  claim if (old self).reading is none and old @contact is not :removed {
    @is_unlocated() and @phase is :stopping and @number > report.number
  }

  if report.number == @number {
    learn(edit @driving, edit @picking, @task, @phase, report.reading)
  }

  if @is_stranger() or report.number > @number {
    // It may have had orders that this keeper doesn't remember, and would ignore a lower number.
    @stop()
    if @is_stranger() or not report.is_stopped { @task = :unknown }
    @number = max(@number, report.number + 1)
  } else if report.number == @number and report.is_stopped {
    @task = :idle
    @phase = :at_rest
  } else if report.number == @number and @phase is :to_send | :under_way {
    @phase = :under_way
    @task.advance(report.reading.place)
  } else {
    @stop()
  }

  @reading = report.reading
  @contact = :answering
  @unheard_for = 0s
}

spec fn confirms_stop(robot: Robot, report: Report) -> Bool {
  report.is_stopped and report.number == robot.number and not robot.is_stranger()
}

// A task ends only when the robot confirms that it has stopped under the latest order. A stranger
// could be going anywhere, and so could one that's moving under a number that it was never given.
pub spec fn is_task_after(before: Robot, report: Report, task: Task) -> Bool {
  if confirms_stop(before, report) { return task is :idle }
  if before.is_stranger() or not report.is_stopped and report.number > before.number {
    return task is :unknown
  }

  is_continued(before.task, task, report.reading.place)
}

// Notes that a poll got no answer. `elapsed` is the time since the poll before.
pub fn Robot.miss(edit self, elapsed: Duration, silent_after: Duration) {
  claim still_blocks(old self, self)
  claim @contact is not :answering and @phase is not :to_send
  claim if old @contact is :answering | :overdue {
    @unheard_for == old @unheard_for + elapsed
      and (@contact is :silent) == (@unheard_for >= silent_after)
  }

  claim if @contact is :silent { @phase is :stopping }

  if @contact is :removed { return }
  is_silent = @contact is :silent or @unheard_for + elapsed >= silent_after
  if is_silent or @phase is :to_send { @stop() }
  @unheard_for += elapsed
  @contact = if is_silent { :silent } else { :overdue }
}

pub fn Robot.mark_stuck(edit self) {
  claim self == Robot { ..old self, is_stuck: true, phase: :stopping, number: @number }

  @stop()
  @is_stuck = true
}

// Takes the supervisor's word that a stuck robot may move again. Returns false for any other.
pub fn Robot.free(edit self) -> Bool {
  claim result == old @is_stuck
  claim is_only_freed(old self, self)

  replace(edit @is_stuck, false)
}

// It holds its row or dock as before, and is just as silent.
pub spec fn is_only_freed(before: Robot, after: Robot) -> Bool {
  after == Robot { ..before, is_stuck: false }
}

// Takes the supervisor's word that a silent robot is off the field. Returns false for any other.
pub fn Robot.remove(edit self) -> Bool {
  claim result == (old @contact is :silent)
  claim if result {
    @task is :idle and @reading is none and @contact is :removed and not @is_stuck
  }

  claim if not result { self == old self }

  if @contact is not :silent { return false }
  @stop()
  @task = :idle
  @reading = none
  @contact = :removed
  @is_stuck = false
  true
}

// Doubts all that an earlier run of the keeper knew, until the robot answers again.
pub fn Robot.resume(edit self, reserve: MilliwattHours) {
  claim still_blocks(old self, self)
  claim @contact is not :answering and @phase is :stopping
  claim @reserve == reserve

  @stop()
  @reserve = reserve
  if @contact is :answering { @contact = :overdue }
}

// The robot is still where it was, with the task that it had. It hasn't been found either, by
// answering or by being carried away, since that would open its row. Nor has it been freed.
pub spec fn still_blocks(before: Robot, after: Robot) -> Bool {
  if after.is_stuck != before.is_stuck { return false }
  after.task == before.task and after.reading == before.reading and match before.contact {
    :answering => after.contact is not :removed
    :overdue => after.contact is :overdue | :silent
    :silent | :removed => after.contact == before.contact
  }
}
