// What a robot can be told to do, and how far it has got with that at a given place.
import /share/field { Centimeters, Place, Row, Stretch }
import /share/wire { Dock, Order, Pick }
import ./energy { Rate }

pub data Job {
  row: Row,
  stretch: Stretch,
  reached: Centimeters,         // The robot has given up the row short of here, for others to use.
  stood: Centimeters = 0,       // how far into the row it was when it was given the job
  cautious_rate: Rate? = none,  // for driving, if the job was costed at more than the robot's rate
} where reached <= stretch.to

// The job begins by backing up, and the robot isn't yet known to have done that.
pub fn Job.may_back_up(self) -> Bool { @reached < @stood }

// Returns where the picked part of the job ends, if the robot is at this depth.
pub fn Job.picked_to(self, depth: Centimeters) -> Centimeters {
  if @is_past_backing(depth) { depth.clamp(@stretch.from, @stretch.to) } else { @stretch.from }
}

// How far a robot that stands still may seem to move.
const max_slip = 10

// A robot that was to back up may not have begun, until it's clearly deeper than it stood.
fn Job.is_past_backing(self, depth: Centimeters) -> Bool {
  @stood <= @stretch.from or depth > @stood + max_slip or depth >= @stretch.to
}

// The 10 cm rule, for the claims. It shares nothing with `Job.is_past_backing`, which they check.
pub spec fn has_no_backing_left(job: Job, depth: Int) -> Bool {
  job.stood <= job.stretch.from or depth > job.stood + 10 or depth >= job.stretch.to
}

pub type Task =
  | idle
  | pick(Job)
  | leave_row(Row, Centimeters)  // from this depth
  | go_to_yard
  | dock(Int)
  | unknown  // It may be on an order that this keeper has no record of.

pub fn Task.order(self) -> Order {
  match self {
    :idle | :unknown => :stop
    :pick(job) =>
      :pick(Pick { row: job.row.number, from_cm: job.stretch.from, to_cm: job.stretch.to })
    :leave_row(_, _) => :leave_row
    :go_to_yard => :go_to_yard
    :dock(dock) => :dock(Dock { dock })
  }
}

// The part of a row that a task lets its robot move in.
pub data Track { row: Int, near: Centimeters, far: Centimeters }

pub fn Task.track(self) -> Track? {
  match self {
    :pick(job) => Track { row: job.row.number, near: job.reached, far: job.stretch.to }
    :leave_row(row, depth) => Track { row: row.number, near: 0, far: depth }
    :idle | :go_to_yard | :dock(_) | :unknown => none
  }
}

// Returns what a robot on this task has picked by the time that it's at this place.
pub fn Task.picked_by(self, place: Place) -> (Row, Stretch)? {
  claim if result is some((row, picked)) {
    self is :pick(job)
      and row == job.row
      and place is :row(there, depth)
      and there.number == row.number
      and has_no_backing_left(job, depth)
      and picked.from == job.stretch.from
      and picked.to <= min(depth, job.stretch.to)
  }

  :pick(job) = self else return none
  to = job.picked_to(try place.depth_in(job.row.number))
  if to == job.stretch.from { return none }
  (job.row, Stretch { from: job.stretch.from, to })
}

// Returns how far a robot on this task is from its job or from home, or none if it may be charging
// or picking. If it had to back up, there's no telling that from its picking.
pub fn Task.left_to_drive(self, place: Place) -> Int? {
  if place is :dock(_) or @picked_by(place) is not none { return none }
  :pick(job) = self else return place.distance_home()
  if job.stretch.from < job.stood { return none }
  place.distance_to(:row(job.row, job.stretch.from))
}

// A picker gives up the part of its row that it has passed.
pub fn Task.advance(edit self, place: Place) {
  if edit self is :pick(job)
      and place.depth_in(job.row.number) is some(depth)
      and job.is_past_backing(depth) {
    job.reached = max(job.reached, min(depth, job.stretch.to))
  }
}

// It's the same task, but a picker may have given up the part of its row that it has passed.
pub spec fn is_continued(before: Task, after: Task, place: Place) -> Bool {
  after == before
    or (before is :pick(was)
      and after is :pick(now)
      and now.row == was.row
      and now.stretch == was.stretch
      and now.stood == was.stood
      and now.cautious_rate == was.cautious_rate
      and place is :row(row, depth)
      and row.number == was.row.number
      and has_no_backing_left(was, depth)
      and was.reached <= now.reached <= min(depth, was.stretch.to))
}

pub type Phase =
  | to_send    // The next poll carries the task's order.
  | under_way  // The robot has taken that order.
  | stopping   // It's being told to stop, and may still be doing its task.
  | at_rest    // It has confirmed that it's standing still.
