// The state of one harvest, and how a round of polls changes it.
import bytes { Bytes }
import /share/field { Field }
import ./crop { Crop }
import ./fleet { Fleet }
import ./robot { Report, Robot }
import ./timesheet { Timesheet, activity }

// `duties` has one entry for each of the fleet's robots, in the same order.
pub data Harvest {
  field: Field,
  crop: Crop,
  fleet: Fleet,
  duties: List<Duty>,
  is_finishing: Bool = false,  // The supervisor has ended the picking for this run.
}

pub Harvest is Bytes { is_saved = true }

pub data Duty {
  timesheet: Timesheet = Timesheet.new(),
  recall: Recall? = none,  // It gets no work until it's rested.
  picked: Int = 0,         // in centimeters, as is the next
  picked_since_rest: Int = 0,
}

pub table Recall | reason: Str {
  low_battery    | "its battery is low"
  full_tray      | "its tray is full"
  early          | "a dock is free now, and won't be later"
}

pub fn Harvest.new(field: Field, take fleet: Fleet) -> Harvest {
  duties = fleet.robots.map(_ => Duty {})
  Harvest { field, crop: Crop.new(field), fleet, duties }
}

// Does this saved harvest describe these rows and robots?
pub fn Harvest.fits(self, field: Field, names: [Text]) -> Bool {
  @field.rows == field.rows
    and @crop.rows.map(crop => crop.row) == field.rows
    and @fleet.robots.map(robot => robot.name) == names
    and @duties.size == names.size
}

// Makes every row unpicked and clears the timesheets, but keeps what's known about the robots.
// Returns false if a robot still has a job, whose picking would count toward the wrong harvest.
pub fn Harvest.begin_again(edit self) -> Bool {
  if @fleet.robots.any(robot => robot.task is :pick(_)) { return false }
  @crop = Crop.new(@field)
  for edit duty in @duties { duty = Duty { recall: duty.recall } }
  true
}

pub fn Harvest.robots(self) -> [Robot] { @fleet.robots }

// Takes in each robot's answer, or none for one that gave no answer. `elapsed` is the time since
// the round before.
pub fn Harvest.record(edit self, answers: [Report?], elapsed: Duration, silent_after: Duration) {
  require answers.size == @fleet.robots.size

  for index, answer in answers {
    @duties[index].timesheet.add(activity(@fleet.robots[index]), elapsed)
    if answer is some(report) {
      @cross_off(index, report)
      @fleet.hear(index, report)
    } else {
      @fleet.miss(index, elapsed, silent_after)
    }
  }
}

// This has to come before the fleet hears the report, which may end the task.
fn Harvest.cross_off(edit self, index: Size, report: Report) {
  (row, picked) = @fleet.robots[index].task.picked_by(report.reading.place) else return
  edit crop = @crop.rows.first_where(each_row => each_row.row == row)
    else panic("a job is in one of the field's rows")
  left_before = crop.length_left()
  crop.mark_picked(picked)
  newly_picked = left_before - crop.length_left()
  @duties[index].picked += newly_picked
  @duties[index].picked_since_rest += newly_picked
}
