// All the robots, and the rules between them. Every task is given through `try_assign`, so the
// planner can propose what it likes and can't make the field unsafe.
//
// As on a railway, a robot that moves in a row has its piece of the row to itself.
import bytes { Bytes }
import /share/field { Centimeters, MilliwattHours, Place, Row, Stretch }
import ./report { Report }
import ./robot { Robot, can_afford, is_only_freed, is_task_after, still_blocks }
import ./task { Job, Task }

// How far a robot may back up to the start of a job.
const max_backing = 100

// `gap` is the distance that a picker stays short of the robot ahead, or of one that it backs
// toward.
pub type Fleet { pub readonly robots: List<Robot>, pub readonly gap: Centimeters }
  // allow(slow-guard): It's tested once, at startup, on a file that the keeper itself wrote.
  claim every i in 0..@robots.size {
    every j in 0..@robots.size {
      if i != j { can_coexist(@robots[i].task, @robots[j].task) }
    }
  }
  claim every method except [resume] { keeps_settings(old self, self) }

pub Fleet is Bytes

pub spec fn has_settings(fleet: Fleet, gap: Int, reserve: Int) -> Bool {
  fleet.gap == gap and every robot in fleet.robots { robot.reserve == reserve }
}

pub spec fn keeps_settings(before: Fleet, after: Fleet) -> Bool {
  after.gap == before.gap
    and after.robots.size >= before.robots.size
    and every i in 0..before.robots.size { after.robots[i].reserve == before.robots[i].reserve }
}

// No two tasks share a dock, any part of a row, or any fruit.
spec fn can_coexist(a: Task, b: Task) -> Bool {
  match (a, b) {
    (:dock(one), :dock(other)) => one != other
    (:pick(one), :pick(other)) => one.row.number != other.row.number
      or one.stretch.to < other.reached and one.stretch.to <= other.stretch.from
      or other.stretch.to < one.reached and other.stretch.to <= one.stretch.from
    // A robot that's heading in has to be deeper already than one that's heading out.
    (:leave_row(row, depth), :pick(job)) | (:pick(job), :leave_row(row, depth)) =>
      row.number != job.row.number or depth < job.reached
    (:leave_row(one, _), :leave_row(other, _)) => one.number != other.number
    else => true
  }
}

pub fn Fleet.new(gap: Centimeters) -> Fleet { Fleet { robots: [], gap } }

pub fn Fleet.add(edit self, take robot: Robot) {
  require robot.task is :idle
  claim @robots == old @robots + [old robot]

  @robots.push(robot)
}

// Gives the robot the task if that's safe, and returns whether it did.
pub fn Fleet.try_assign(edit self, index: Size, task: Task) -> Bool {
  require index < @robots.size
  claim result == old @allows(index, task)
  claim if result { @robots[index].task == task } else { self == old self }
  claim @robots.size == old @robots.size
  claim every other in 0..@robots.size {
    if other != index { @robots[other] == (old @robots)[other] }
  }

  if not @allows(index, task) { return false }
  @robots[index].assign(task)
  true
}

pub fn Fleet.allows(self, index: Size, task: Task) -> Bool {
  require index < @robots.size
  claim if result {
    @robots[index].is_ready() and not @robots[index].is_stuck and is_honest(task, @robots[index])
  }

  claim if result and task is :pick(job) { can_afford(@robots[index], job) }
  claim if result { spares_others(self, index, task) }

  // Nothing else is refused.
  claim if @robots[index].is_ready()
      and task is not :idle
      and is_honest(task, @robots[index])
      and spares_others(self, index, task) {
    result or task is :pick(job) and not can_afford(@robots[index], job)
  }

  robot = @robots[index]
  robot.is_ready()
    and can_begin(robot, task)
    and every other in 0..@robots.size { other == index or leaves_room(@robots[other], task, @gap) }
}

// The task describes the robot as it is: the piece of row that it reserves holds both the robot and
// the start of its job, and a robot can't get out of a row on a task that reserves none of it.
spec fn is_honest(task: Task, robot: Robot) -> Bool {
  reading = robot.reading else return false
  match (task, reading.place) {
    (:unknown, _) => false
    (:pick(job), :row(row, depth)) => row.number == job.row.number
      and job.stood == depth
      and job.reached == min(depth, job.stretch.from)
      and depth <= job.stretch.from + 100
      and depth < job.stretch.to
    (:pick(job), _) => job.reached == 0 and job.stood == 0
    (:leave_row(row, from), place) => place == :row(row, from)
    (_, place) => place is not :row(_, _)
  }
}

spec fn spares_others(fleet: Fleet, index: Int, task: Task) -> Bool {
  every position, other in fleet.robots {
    if position != index {
      can_coexist(task, other.task)
        and is_harmless(task, other)
        and keeps_gap(task, other, fleet.gap)
    }
  }
}

// A job ends more than the gap short of where a robot ahead was last heard from, and of anywhere
// that its task may take it. One that backs up stays as far from a robot behind.
spec fn keeps_gap(task: Task, other: Robot, gap: Int) -> Bool {
  :pick(job) = task else return true
  rear = if job.stretch.from < job.stood { job.stretch.from - gap } else { Int(job.reached) }
  is_place_clear = if other.reading?.place is some(:row(row, depth)) {
    row.number != job.row.number or depth < rear or depth - job.stretch.to > gap
  } else {
    true
  }

  is_place_clear and match other.task {
    :pick(theirs) => theirs.row.number != job.row.number
      or theirs.stretch.to < rear
      or theirs.reached - job.stretch.to > gap
    // One that's leaving may go as far as the mouth, so it can't be ahead at all.
    :leave_row(row, from) => row.number != job.row.number or from < rear
    :idle | :go_to_yard | :dock(_) => true
    :unknown => false
  }
}

// What the task must never do to another robot, whatever that one has been told.
spec fn is_harmless(task: Task, other: Robot) -> Bool {
  if other.task is :unknown { return task is :go_to_yard }

  // One that's stuck or isn't answering may be in the row of its task, wherever it was last heard
  // from.
  if task is :pick(job) and (other.contact is not :answering or other.is_stuck) {
    if other.task is :pick(theirs) and theirs.row.number == job.row.number { return false }
    if other.task is :leave_row(row, _) and row.number == job.row.number { return false }
  }

  reading = other.reading else return other.contact is :removed or task is :go_to_yard
  match (task, reading.place) {
    (:dock(dock), :dock(occupied)) => dock != occupied
    (:leave_row(row, from), :row(there, depth)) => row.number != there.number or from < depth
    (:pick(job), :row(there, depth)) if job.row.number == there.number => {
      is_in_the_way = job.reached <= depth <= job.stretch.to
      other.contact is :answering and not other.is_stuck and not is_in_the_way
    }
    else => true
  }
}

fn can_begin(robot: Robot, task: Task) -> Bool {
  budget = robot.budget() else return false
  match task {
    :idle | :unknown => false
    :pick(job) => entry_depth(budget.place, job.row, job.stretch) == job.stood
      and job.reached == min(job.stood, job.stretch.from)
      and budget.covers(job.row, job.stretch)
    :leave_row(row, depth) => budget.place == :row(row, depth)
    :go_to_yard | :dock(_) => budget.place is not :row(_, _)
  }
}

// Returns where in the row a drive to the stretch begins, or none if the robot would have to leave
// the row that it's in first.
pub fn entry_depth(place: Place, row: Row, stretch: Stretch) -> Centimeters? {
  :row(current, depth) = place else return 0
  is_near_enough = depth <= stretch.from + max_backing and depth < stretch.to
  if current.number == row.number and is_near_enough { depth } else { none }
}

fn leaves_room(other: Robot, task: Task, gap: Centimeters) -> Bool {
  match task {
    :idle | :go_to_yard => true
    :unknown => false
    :dock(dock) => not other.is_unlocated() and not other.uses_dock(dock)
    :leave_row(row, depth) => is_outside(other, row.number, 0, depth)
    :pick(job) => {
      near = job.reached - gap_behind(task, gap)
      is_outside(other, job.row.number, near, job.stretch.to + gap)
        and (other.is_in_service() or not other.uses_row(job.row.number))
        and not shares_fruit(other.task, job)
    }
  }
}

// A robot's answers decide how much of its job is picked, even of a part that it has given up.
fn shares_fruit(task: Task, job: Job) -> Bool {
  task is :pick(theirs)
    and theirs.row.number == job.row.number
    and theirs.stretch.from < job.stretch.to
    and job.stretch.from < theirs.stretch.to
}

// Returns how much of the row has to be clear behind the task's own piece of it.
pub fn gap_behind(task: Task, gap: Centimeters) -> Centimeters {
  if task is :pick(job) and job.may_back_up() { gap } else { 0 }
}

// The robot isn't in this part of the row, and has no task that could take it there.
fn is_outside(robot: Robot, row: Int, near: Int, far: Int) -> Bool {
  if robot.is_unlocated() { return false }
  if robot.depth_in(row) is some(depth) and near <= depth <= far { return false }
  track = robot.track_in(row) else return true
  track.far < near or far < track.near
}

pub fn Fleet.hear(edit self, index: Size, report: Report) {
  require index < @robots.size
  claim @robots.size == old @robots.size and @robots[index].reading == report.reading
  claim every other in 0..@robots.size {
    if other != index { @robots[other] == (old @robots)[other] }
  }

  claim is_task_after((old @robots)[index], report, @robots[index].task)
  claim @robots[index].is_stuck == (old @robots)[index].is_stuck

  @robots[index].hear(report)
}

pub fn Fleet.miss(edit self, index: Size, elapsed: Duration, silent_after: Duration) {
  require index < @robots.size
  claim frees_nothing(old @robots, @robots) and @robots[index].contact is not :answering

  @robots[index].miss(elapsed, silent_after)
}

pub fn Fleet.stop(edit self, index: Size) {
  require index < @robots.size
  claim frees_nothing(old @robots, @robots) and @robots[index].phase is :stopping

  @robots[index].stop()
}

pub fn Fleet.mark_stuck(edit self, index: Size) {
  require index < @robots.size
  claim only_sticks(old @robots, @robots) and @robots[index].is_stuck

  @robots[index].mark_stuck()
}

// Returns false if the robot isn't stuck.
pub fn Fleet.free(edit self, index: Size) -> Bool {
  require index < @robots.size
  claim result == (old @robots)[index].is_stuck
  claim @robots.size == old @robots.size
  claim every i, was in old @robots {
    if i == index { is_only_freed(was, @robots[i]) } else { @robots[i] == was }
  }

  @robots[index].free()
}

// Frees a silent robot's row or dock. Returns false if the robot isn't silent.
pub fn Fleet.remove(edit self, index: Size) -> Bool {
  require index < @robots.size
  claim result == ((old @robots)[index].contact is :silent)
  claim @robots.size == old @robots.size
  claim every other in 0..@robots.size {
    if other != index or not result { @robots[other] == (old @robots)[other] }
  }

  @robots[index].remove()
}

// Takes up a fleet that an earlier run saved, with this run's settings.
pub fn Fleet.resume(edit self, gap: Centimeters, reserve: MilliwattHours) {
  claim frees_nothing(old @robots, @robots)
  claim every robot in @robots { robot.contact is not :answering and robot.phase is :stopping }
  claim has_settings(self, gap, reserve)

  @gap = gap
  for edit robot in @robots { robot.resume(reserve) }
}

pub spec fn frees_nothing(before: [Robot], after: [Robot]) -> Bool {
  after.size == before.size and every i in 0..after.size { still_blocks(before[i], after[i]) }
}

// Robots may have been stopped as stuck, and each still holds all that it did.
pub spec fn only_sticks(before: [Robot], after: [Robot]) -> Bool {
  after.size == before.size and every i, was in before {
    now = after[i]
    now == was
      or now.is_stuck
        and now.task == was.task
        and now.reading == was.reading
        and now.contact == was.contact
  }
}

// Idle robots may have been given tasks. But no room has been made by forgetting where a robot is,
// what it was told, or that it's stuck or isn't answering.
pub spec fn forgets_nothing(before: Fleet, after: Fleet) -> Bool {
  after.robots.size == before.robots.size and every i, was in before.robots {
    now = after.robots[i]
    now.reading == was.reading
      and now.contact == was.contact
      and now.is_stuck == was.is_stuck
      and (now.task == was.task or was.task is :idle)
  }
}
