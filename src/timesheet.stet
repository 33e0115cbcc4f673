// How each robot has spent its time.
import bytes { Bytes }
import ./levels { is_rested }
import ./robot { Robot }

pub type Activity =
  | picking
  | waiting  // It's standing, for a dock, for the way to clear or for work.
  | driving
  | docked  // It's being charged or unloaded.
  | stuck
  | absent  // It's silent, or off the field.

// Returns what the robot is doing, as far as the keeper knows.
pub fn activity(robot: Robot) -> Activity {
  reading = robot.reading else return :absent
  if robot.contact is :silent { return :absent }
  if robot.is_stuck { return :stuck }
  if robot.phase is :under_way {
    return if robot.task.picked_by(reading.place) is none { :driving } else { :picking }
  }

  if reading.place is :dock(_) and not is_rested(reading) { :docked } else { :waiting }
}

pub type Timesheet { times: [Duration; 6] = [0s; 6] }

pub Timesheet is Bytes {
  version = 2
  fn upgrade(take old: TimesheetV1) -> Timesheet {
    [picking, waiting, driving, docked, absent] = old.times
    Timesheet { times: [picking, waiting, driving, docked, 0s, absent] }
  }
}

// This is what was saved before a robot could be stuck.
type TimesheetV1 { times: [Duration; 5] = [0s; 5] }

pub TimesheetV1 is Bytes

pub fn Timesheet.new() -> Timesheet {
  claim every heading: Activity { result.spent(heading) == 0s }

  Timesheet {}
}

pub fn Timesheet.spent(self, activity: Activity) -> Duration { @times[Int(activity)] }

pub fn Timesheet.add(edit self, activity: Activity, time: Duration) {
  @times[Int(activity)] += time
}

pub fn Timesheet.total(self) -> Duration {
  var total = 0s
  for time in @times { total += time }
  total
}
