// Hands out the picking.
import /share/field { Centimeters, Row, Stretch }
import ./crop { is_unpicked }
import ./energy { Rate }
import ./fleet { entry_depth, forgets_nothing }
import ./harvest { Harvest, sends_none_out_too_soon, sends_none_to_closed_docks, stays_in_field }
import ./levels { can_set_out, is_fit_for_another_row }
import ./robot { Robot }
import ./task { Job }

// A shorter job is only given if it finishes its stretch.
pub const shortest_job = 100

// A shorter stretch isn't worth a second robot's trip.
const shortest_to_share = 2000

// Gives a job to each robot that's free for one, and the first choice to the best charged.
pub fn hand_out_jobs(edit harvest: Harvest, quick_unload: Bool) {
  claim forgets_nothing(old harvest.fleet, harvest.fleet)
  claim stays_in_field(old harvest, harvest.fleet)
  claim if sends_none_to_closed_docks(old harvest) { sends_none_to_closed_docks(harvest) }
  claim if sends_none_out_too_soon(old harvest, quick_unload) {
    sends_none_out_too_soon(harvest, quick_unload)
  }

  // The fleet would refuse every job, one at a time.
  if harvest.robots().any(robot => robot.is_unlocated()) { return }

  var free = List<Size>()
  for index in 0..harvest.robots().size {
    invariant every chosen in free { chosen < index and is_free(harvest, chosen, quick_unload) }

    if is_free(harvest, index, quick_unload) { free.push(index) }
  }

  for index in free.sorted_by(index => -harvest.robots()[index].known().charge) {
    invariant forgets_nothing(old harvest.fleet, harvest.fleet)

    prove is_free(old harvest, index, quick_unload)
    for job in jobs_for(harvest, index, RowUsers.of(harvest), quick_unload) {
      if harvest.fleet.try_assign(index, :pick(job)) { break }
    }
  }
}

// The robots that are in each row or have been sent there, so that a look at one row doesn't have
// to go through the whole fleet.
pub type RowUsers { by_row: Map<Int, List<Size>> }

pub fn RowUsers.of(harvest: Harvest) -> RowUsers {
  var by_row = Map<Int, List<Size>>()
  for index, robot in harvest.robots() {
    if robot.place() is some(:row(row, _)) { by_row.get_or_insert(row.number, []).push(index) }
    if robot.task.track() is some(track) { by_row.get_or_insert(track.row, []).push_unique(index) }
  }

  RowUsers { by_row }
}

pub fn RowUsers.in_row(self, row: Row) -> [Size] { @by_row.get(row.number) else [] }

// There are more robots waiting to enter a row than there are empty rows with work in them.
fn has_spare_robots(harvest: Harvest, users: RowUsers, quick_unload: Bool) -> Bool {
  var waiting = 0
  for index, robot in harvest.robots() {
    if is_free(harvest, index, quick_unload) and robot.known().place is not :row(_, _) {
      waiting += 1
    }
  }

  waiting > harvest.crop.rows.count(crop => {
    not crop.unpicked.is_empty() and users.in_row(crop.row).is_empty()
  })
}

fn is_free(harvest: Harvest, index: Size, quick_unload: Bool) -> Bool {
  robot = harvest.robots()[index]
  if not robot.is_ready() or harvest.duties[index].recall is not none { return false }
  reading = robot.known()
  match reading.place {
    :row(_, _) => true
    :dock(dock) => harvest.field.is_open(dock) and can_set_out(reading, quick_unload)
    :yard | :headland(_) => is_fit_for_another_row(reading)
  }
}

// Returns a job for the first stretch ahead of the robot in each row, and for any that it could
// back up to, the best first. An empty row is better than a shared one, then an unfinished row than
// a new one, and then a near stretch than a far one.
fn jobs_for(harvest: Harvest, index: Size, users: RowUsers, quick_unload: Bool) -> List<Job> {
  claim every job in result { is_unpicked(harvest.crop, job.row, job.stretch) }

  place = harvest.robots()[index].known().place
  is_crowded = has_spare_robots(harvest, users, quick_unload)
  var choices = List<((Bool, Bool, Int), Job)>()
  for crop in harvest.crop.rows {
    invariant every (_, job) in choices { is_unpicked(harvest.crop, job.row, job.stretch) }

    row = crop.row
    in_row = users.in_row(row)
    for stretch in crop.unpicked {
      depth = entry_depth(place, row, stretch) else continue
      if not is_open_to(harvest, index, row, in_row) { break }

      // Starting halfway leaves room for a spare robot to pick behind this one.
      far_job = if is_crowded and in_row.is_empty() and far_half(stretch) is some(half) {
        cut_to_fit(harvest, index, row, half, in_row)
      } else {
        none
      }

      if (far_job else cut_to_fit(harvest, index, row, stretch, in_row)) is some(job) {
        distance = place.distance_to(:row(row, max(stretch.from, depth)))
        choices.push(((not in_row.is_empty(), not crop.is_started(), distance), job))
      }

      if depth <= stretch.from { break }
    }
  }

  choices.sorted_by(choice => choice.0).map(choice => choice.1)
}

fn far_half(stretch: Stretch) -> Stretch? {
  if stretch.to - stretch.from < shortest_to_share { return none }
  Stretch { from: (stretch.from + stretch.to) / 2, to: stretch.to }
}

// A robot only follows others into a row while they're at work, so that it doesn't box in one
// that's about to leave.
fn is_open_to(harvest: Harvest, index: Size, row: Row, in_row: [Size]) -> Bool {
  if must_clear(harvest, index, row, in_row) { return false }
  harvest.robots()[index].depth_in(row.number) is not none
    or in_row.all(other => harvest.robots()[other].is_on_job())
}

// Should this robot get out of the row, or keep out? It should if someone has to get to a silent or
// stuck robot there, or if it would stand between a recalled robot and the mouth.
pub fn must_clear(harvest: Harvest, index: Size, row: Row, in_row: [Size]) -> Bool {
  own_depth = harvest.robots()[index].depth_in(row.number)
  for other in in_row {
    if other == index { continue }
    robot = harvest.robots()[other]
    if robot.needs_help() { return true }
    if harvest.duties[other].recall is not none and robot.depth_in(row.number) is some(depth) {
      if own_depth is none or own_depth is some(own) and own < depth { return true }
    }
  }

  false
}

// Returns as much of the stretch as the robot's charge and the robots ahead of it allow.
fn cut_to_fit(harvest: Harvest, index: Size, row: Row, stretch: Stretch, in_row: [Size]) -> Job? {
  claim if result is some(job) {
    job.row == row and job.stretch.from == stretch.from and job.stretch.to <= stretch.to
  }

  robot = harvest.robots()[index]
  stood = try entry_depth(try robot.place(), row, stretch)
  reached = min(stood, stretch.from)
  var to = min(Int(stretch.to), stretch.from + try longest_job(robot, row, stretch.from))
  for other in in_row {
    if other == index { continue }
    if nearest_point(harvest.robots()[other], row) is some(point) and point > reached {
      to = min(to, point - harvest.fleet.gap - 1)
    }
  }

  if to <= stood or to < stretch.to and to - stretch.from < shortest_job { return none }
  part = Stretch { from: stretch.from, to }
  Job { row, stretch: part, reached, stood, cautious_rate: cautious_rate(robot, row, part) }
}

// Returns the cautious driving rate, if that's above the robot's own and the job fits it.
fn cautious_rate(robot: Robot, row: Row, part: Stretch) -> Rate? {
  budget = try robot.cautious_budget()
  fits = part.to - part.from <= budget.reach(row, part.from)
  if fits and budget.driving > robot.driving.rate { budget.driving } else { none }
}

// Returns how far the robot should be sent to pick from here on, which is 0 or less if it can't.
fn longest_job(robot: Robot, row: Row, from: Centimeters) -> Int? {
  var length = (try robot.cautious_budget()).reach(row, from)

  // The drive to a job measures the way back from it, so that needs no caution for a short one.
  if (robot.depth_in(row.number) else -1) < from { length = max(length, trial_length(robot)) }
  if robot.picking.likely(robot.known().capacity) is none {
    length = min(length, trial_length(robot))
  }

  min(length, (try robot.budget()).reach(row, from))
}

// A robot goes on with its job if it loses contact, so while a rate is only a guess, it's given
// what should take 2% of its battery at a time.
fn trial_length(robot: Robot) -> Int {
  max(robot.known().capacity * 2 / robot.picking.rate, shortest_job)
}

// Returns the closest to the row's mouth that this robot is, or may go.
fn nearest_point(robot: Robot, row: Row) -> Centimeters? {
  depth = robot.depth_in(row.number)
  track = robot.track_in(row.number) else return depth
  min(track.near, depth else track.near)
}
