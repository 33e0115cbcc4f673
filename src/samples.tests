// Values that several modules' tests use.
import /share/field { Centimeters, Field, MilliwattHours, Percent, Place, Row, Stretch }
import /share/wire { Dock, Order, Pick }
import ./energy { Gauge, Rate }
import ./fleet { Fleet }
import ./harvest { Duty, Harvest }
import ./news
import ./planner
import ./radio { Answer }
import ./report { Reading, Report }
import ./robot { Robot }
import ./task { Job, Task }

pub const row_1 = Row { number: 1, mouth: 1000, length: 10_000 }
pub const row_2 = Row { number: 2, mouth: 1200, length: 10_000 }
pub const row_of_80_m = Row { number: 1, mouth: 1000, length: 8000 }
pub const out_of_reach = Row { number: 1, mouth: 10_000_000, length: 100 }

// These are the capacities of the usual battery, and of two others.
pub const full = 100_000
pub const small = 10_000
pub const large = 500_000

pub fn stretch(from: Centimeters, to: Centimeters) -> Stretch { Stretch { from, to } }

pub fn at(depth: Centimeters) -> Place { :row(row_1, depth) }

pub fn pick(row: Int, stretch: Stretch) -> Order {
  :pick(Pick { row, from_cm: stretch.from, to_cm: stretch.to })
}

pub const all_of_row_1 = pick(1, stretch(0, 10_000))

pub fn to_dock(dock: Int) -> Order { :dock(Dock { dock }) }

// It keeps a tenth of its battery in reserve, and can pick about seven rows on the rest.
pub fn new_robot(name: Str) -> Robot {
  Robot.new(name, full / 10, driving: measured(10), picking: measured(100))
}

fn measured(rate: Rate) -> Gauge {
  var gauge = Gauge.new(rate)
  gauge.observe(rate * 1000, 100_000, full)
  gauge
}

pub fn stopped(
  number: Int,
  place: Place,
  charge: MilliwattHours = full,
  tray: Percent = 0,
  capacity: MilliwattHours = full,
) -> Report {
  Report { number, is_stopped: true, reading: Reading { place, charge, capacity, tray } }
}

pub fn moving(
  number: Int,
  place: Place,
  charge: MilliwattHours = full,
  tray: Percent = 0,
  capacity: MilliwattHours = full,
) -> Report {
  Report { ..stopped(number, place, charge, tray, capacity), is_stopped: false }
}

// Makes a harvest whose robots are at rest in these places, under order number 1.
pub fn harvest_with(places: [Place], rows: [Row] = [row_1, row_2], docks: Int = 1) -> Harvest {
  var fleet = Fleet.new(gap: 200)
  for index, place in places {
    fleet.add(new_robot(["ada", "bo", "cy", "di"][index]))
    for number in 0..=1 { fleet.hear(index, stopped(number, place)) }
  }

  Harvest.new(Field { rows: copy rows, docks }, fleet)
}

// Adds a robot that has never answered, and so blocks every row and dock.
pub fn add_unheard(edit harvest: Harvest, name: Str = "unheard") {
  harvest.fleet.add(new_robot(name))
  harvest.duties.push(Duty {})
}

pub fn over_radio(answers: [Report?]) -> List<Answer> {
  answers.map(answer => if answer is some(report) {
    Answer.heard(report)
  } else {
    :unheard("it hung up")
  })
}

// After a round, the next polls carry these orders, the robots hold these tasks, and the supervisor
// has been told this news.
pub data Played { orders: List<Order?>, tasks: List<Task>, news: List<Text> }

const silent_after = 2s

// Records the answers and plans. In rounds of the usual length, a second missed poll is a silence.
pub fn round(
  edit harvest: Harvest,
  answers: [Report?],
  quick_unload: Bool = false,
  elapsed: Duration = 1s,
) -> Played {
  before = copy harvest
  harvest.record(answers, elapsed, silent_after)
  given_way = planner.plan(edit harvest, quick_unload)
  Played {
    orders: harvest.robots().map(robot => robot.poll().order),
    tasks: harvest.robots().map(robot => robot.task),
    news: news.between(before, harvest, over_radio(answers), failures: [], given_way),
  }
}

pub fn quick_round(edit harvest: Harvest, answers: [Report?]) -> Played {
  round(edit harvest, answers, quick_unload: true)
}

// A robot that misses this one poll falls silent.
pub fn long_round(edit harvest: Harvest, answers: [Report?]) -> Played {
  round(edit harvest, answers, elapsed: silent_after)
}

// Ada has picked the row to 500 cm and stands at this depth. The rest is order number 3.
pub fn on_second_job(row: Row, depth: Centimeters) -> Harvest {
  var harvest = harvest_with([:yard], rows: [row])
  expect harvest.fleet.try_assign(0, :pick(Job { row, stretch: stretch(0, 500), reached: 0 }))
  expect round(edit harvest, [stopped(2, :row(row, depth))]).orders
    == [pick(1, stretch(500, row.length))]
  harvest
}
