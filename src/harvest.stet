// The state of one harvest, and how a round of polls changes it.
import bytes { Bytes }
import /share/field { Field, Row, Stretch }
import ./crop { Crop, includes, is_unpicked, is_untouched }
import ./fleet { Fleet, keeps_settings }
import ./report { Report }
import ./robot { Robot, is_task_after, still_blocks }
import ./task { Task, has_no_backing_left }
import ./timesheet { Activity, Timesheet, activity }

// `duties` has one entry for each of the fleet's robots, in the same order.
pub data Harvest {
  field: Field,
  crop: Crop,
  fleet: Fleet,
  duties: List<Duty>,
  is_finishing: Bool = false,  // The supervisor has ended the picking for this run.
}

pub Harvest is Bytes { is_saved = true }

pub data Duty {
  timesheet: Timesheet = Timesheet.new(),
  recall: Recall? = none,  // It gets no work until it's unloaded and charged.
  picked: Int = 0,         // in centimeters, as is the next
  // A trip ends when the robot is home and could set out again, whether or not it's rested.
  picked_this_trip: Int = 0,
  // A dock was closed for doing nothing for it, since it was last rested or freed.
  has_closed_dock: Bool = false,
  // It's in this dock, which is doing nothing for it, and was kept open because it's the last.
  dead_dock: Int? = none,
  // It's waiting with fruit, and a robot that would have kept its dock has left that for it.
  is_owed_dock: Bool = false,
}

// STATE folders have this field under its first name.
pub Duty is Bytes { picked_this_trip as "picked_since_rest" }

pub table Recall | reason: Str {
  low_battery    | "its battery is low"
  full_tray      | "its tray is full"
  early          | "a dock is free now, and won't be later"
}

pub fn Harvest.new(field: Field, take fleet: Fleet) -> Harvest {
  duties = fleet.robots.map(_ => Duty {})
  Harvest { field, crop: Crop.new(field), fleet, duties }
}

// Does this saved harvest describe these rows and robots?
pub fn Harvest.fits(self, field: Field, names: [Text]) -> Bool {
  @field.rows == field.rows
    and @crop.rows.map(crop => crop.row) == field.rows
    and @fleet.robots.map(robot => robot.name) == names
    and @duties.size == names.size
}

// Makes every row unpicked and clears the timesheets, but keeps what's known about the robots.
// Returns false if a robot still has a job, whose picking would count toward the wrong harvest.
pub fn Harvest.begin_again(edit self) -> Bool {
  claim result == every robot in (old self).fleet.robots { robot.task is not :pick(_) }
  claim if result { is_untouched(@crop, @field) } else { self == old self }

  if @fleet.robots.any(robot => robot.task is :pick(_)) { return false }
  @crop = Crop.new(@field)
  for edit duty in @duties {
    duty = Duty { ..duty, timesheet: Timesheet.new(), picked: 0, picked_this_trip: 0 }
  }

  true
}

pub fn Harvest.robots(self) -> [Robot] { @fleet.robots }

// The crop, the timesheets and the settings from FIELD are as they were.
pub spec fn keeps_books(before: Harvest, after: Harvest) -> Bool {
  after.field.rows == before.field.rows
    and after.field.docks == before.field.docks
    and after.crop == before.crop
    and keeps_settings(before.fleet, after.fleet)
    and after.fleet.robots.size == before.fleet.robots.size
    and after.duties.size == before.duties.size
    and every i, duty in before.duties { after.duties[i].timesheet == duty.timesheet }
}

// The fleet takes a task's word for its row and its dock. So each new task has to name an open
// dock, or an unpicked stretch of one of its rows, with that row's true position.
pub spec fn stays_in_field(before: Harvest, after: Fleet) -> Bool {
  after.robots.size == before.fleet.robots.size and every i, robot in after.robots {
    robot.task == before.fleet.robots[i].task or match robot.task {
      :pick(job) => is_unpicked(before.crop, job.row, job.stretch)
      :dock(dock) => before.field.is_open(dock)
      else => true
    }
  }
}

pub spec fn has_no_new_orders(harvest: Harvest) -> Bool {
  every robot in harvest.fleet.robots { robot.phase is not :to_send }
}

// Any robot that holds a dock which isn't open is being told to stop.
pub spec fn sends_none_to_closed_docks(harvest: Harvest) -> Bool {
  every robot in harvest.fleet.robots {
    if robot.task is :dock(dock) and not harvest.field.is_open(dock) { robot.phase is :stopping }
  }
}

// Any robot that's about to be sent from a dock to a job has an empty tray, and 90% of its charge,
// or with `quick_unload` 60%.
pub spec fn sends_none_out_too_soon(harvest: Harvest, quick_unload: Bool) -> Bool {
  every robot in harvest.fleet.robots {
    if robot.phase is :to_send
        and robot.task is :pick(_)
        and robot.reading is some(now)
        and now.place is :dock(_) {
      now.tray == 0
        and if quick_unload {
          5 * now.charge >= 3 * now.capacity
        } else {
          now.charge >= now.capacity * 90 / 100
        }
    }
  }
}

// No robot that could be given a task is standing in a dock that's closed, or has been taken out
// of FIELD.
pub spec fn rests_only_in_open_docks(harvest: Harvest) -> Bool {
  every robot in harvest.fleet.robots {
    if robot.is_ready() and robot.reading?.place is some(:dock(dock)) {
      harvest.field.is_open(dock)
    }
  }
}

// Takes in each robot's answer, or none for one that gave no answer. `elapsed` is the time since
// the round before.
pub fn Harvest.record(edit self, answers: [Report?], elapsed: Duration, silent_after: Duration) {
  require answers.size == @fleet.robots.size
  claim follows_answers(old @crop, @crop, (old self).fleet.robots, answers)
  claim is_accounted_for(old self, self, elapsed)
  claim @is_finishing == old @is_finishing and @field == old @field
  claim keeps_settings(old @fleet, @fleet) and @fleet.robots.size == answers.size
  claim every robot in @fleet.robots { robot.phase is not :to_send }
  claim every i, answer in answers {
    follows((old self).fleet.robots[i], @fleet.robots[i], answer)
  }

  for index, answer in answers {
    invariant follows_answers(old @crop, @crop, (old self).fleet.robots, answers[..index])
    invariant every i in index..answers.size { @fleet.robots[i] == (old self).fleet.robots[i] }

    @duties[index].timesheet.add(activity(@fleet.robots[index]), elapsed)
    if answer is some(report) {
      @settle_job(index, report)
      @fleet.hear(index, report)
    } else {
      @fleet.miss(index, elapsed, silent_after)
    }
  }
}

// A robot is only moved by its own answer, and its task only ends if that confirms a stop.
spec fn follows(before: Robot, after: Robot, answer: Report?) -> Bool {
  report = answer else return still_blocks(before, after) and after.contact is not :answering
  after.reading == report.reading
    and is_task_after(before, report, after.task)
    and after.is_stuck == before.is_stuck
}

// The time is on every robot's timesheet, whether or not it answered, under what it had been doing.
pub spec fn is_accounted_for(before: Harvest, after: Harvest, time: Duration) -> Bool {
  after.duties.size == before.duties.size and every i, robot in before.fleet.robots {
    i < after.duties.size
      and has_gained(before.duties[i].timesheet, after.duties[i].timesheet, activity(robot), time)
  }
}

spec fn has_gained(before: Timesheet, after: Timesheet, doing: Activity, time: Duration) -> Bool {
  every heading: Activity {
    after.spent(heading) == before.spent(heading) + if heading == doing { time } else { 0s }
  }
}

// Of each job whose robot has answered from its row, exactly what that answer has passed is picked,
// whatever earlier answers said. The rest of the crop is as it was.
spec fn follows_answers(before: Crop, after: Crop, robots: [Robot], answers: [Report?]) -> Bool {
  if answers.size > robots.size or after.rows.size != before.rows.size { return false }
  every position, was in before.rows {
    now = after.rows[position]
    now.row == was.row and every at: Int {
      is_picked = not is_repeat(before, position)
        and any i in 0..answers.size { has_passed(robots[i].task, answers[i], was.row, at) == true }
      is_left = not is_repeat(before, position) and any i in 0..answers.size {
        has_passed(robots[i].task, answers[i], was.row, at) == false
      }

      not (is_picked and is_left)
        and includes(now.unpicked, at) == (is_left or includes(was.unpicked, at) and not is_picked)
    }
  }
}

// The type lets a crop list a row twice, though FIELD can't, since its rows are numbered in order.
spec fn is_repeat(crop: Crop, position: Int) -> Bool {
  position < crop.rows.size and any i in 0..position { crop.rows[i].row == crop.rows[position].row }
}

// Has the robot passed the centimeter that begins at `at`? This is none unless that's in its job,
// and it has answered from there.
spec fn has_passed(task: Task, answer: Report?, row: Row, at: Int) -> Bool? {
  :pick(job) = task else return none
  report = answer else return none
  :row(there, depth) = report.reading.place else return none
  if job.row != row or there.number != row.number { return none }
  if at < job.stretch.from or at >= job.stretch.to { return none }
  at < depth and has_no_backing_left(job, depth)
}

// Any one answer may be wrong, so each settles the whole of the job afresh. This has to come before
// the fleet hears the report, which may end the task.
fn Harvest.settle_job(edit self, index: Size, report: Report) {
  :pick(job) = @fleet.robots[index].task else return
  depth = report.reading.place.depth_in(job.row.number) else return
  edit crop = @crop.rows.first_where(each_row => each_row.row == job.row)
    else panic("a job is in one of the field's rows")
  left_before = crop.length_left()
  crop.mark_picked(job.stretch)
  picked_to = job.picked_to(depth)
  if picked_to < job.stretch.to {
    crop.mark_unpicked(Stretch { from: picked_to, to: job.stretch.to })
  }

  gained = left_before - crop.length_left()
  edit duty = @duties[index]
  duty.picked += gained

  // What's taken back may have been counted before the robot last reported from home.
  duty.picked_this_trip = max(duty.picked_this_trip + gained, 0)
}
