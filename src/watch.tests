import /share/field { Centimeters, Row }
import ./account { account }
import ./commands { obey }
import ./news
import ./planner
import ./report { Report }
import ./samples { at, harvest_with, moving, over_radio, row_2, stopped }

// A keeper whose limit is a minute, and whose polls are a second apart.
type Bench { harvest: Harvest, watch: Watch, told: List<Text> = [] }

fn Bench.new(take harvest: Harvest, limit: Duration = 60s) -> Bench {
  Bench { watch: Watch.new(harvest.robots().size, limit), harvest }
}

fn Bench.round(edit self, answers: [Report?]) {
  before = copy @harvest
  @harvest.record(answers, 1s, silent_after: 10s)
  failures = @watch.review(edit @harvest, before.robots(), 1s)
  given_way = planner.plan(edit @harvest, quick_unload: false)
  @told.append(news.between(before, @harvest, over_radio(answers), failures, given_way))
}

fn Bench.ada(self) -> read Robot { @harvest.robots()[0] }

// Ada takes any order that she's sent, and answers from this place.
fn Bench.hear_ada(edit self, place: Place) {
  number = @ada().number
  @round([if @ada().has_order_to_move() { moving(number, place) } else { stopped(number, place) }])
}

fn Bench.alarms(self) -> List<Text> { @told.filter(line => line.contains("is stuck")) }

// Ada has come steadily this far along row 1.
fn picking_at(depth: Centimeters) -> Bench {
  var bench = Bench.new(harvest_with([at(0)]))
  for cm in 0..=depth by 5 { bench.hear_ada(at(cm)) }
  bench
}

fn wandering(second: Int) -> Place { at([950, 940, 960][second % 3]) }

test "a picker that wanders about one spot is stuck after the limit, though polls are lost" {
  var bench = picking_at(900)
  for second in 0..=200 {
    if second % 5 == 4 { bench.round([none]) } else { bench.hear_ada(wandering(second)) }
    expect bench.alarms().size == if second < 60 { 0 } else { 1 }
  }

  expect bench.alarms() == ["ada is stuck at row 1 at 9.5 m. It blocks row 1 until it's freed."]
}

test "so is one that answers each order by reporting at once that it has stopped" {
  var bench = picking_at(900)
  for second in 0..=200 {
    bench.round([stopped(bench.ada().number, wandering(second))])
    expect bench.alarms().size == if second < 60 { 0 } else { 1 }
  }
}

test "the spot is found wherever the robot's steady progress ends" {
  var bench = picking_at(each(930, 935, 940, 945))
  for second in 0..=60 { bench.hear_ada(wandering(second)) }
  expect bench.ada().is_stuck
}

test "a picker that gains 11 cm every 50 s is never stuck, but one that gains 10 is" {
  var bench = picking_at(900)
  gain = each(10, 11)
  for second in 0..600 { bench.hear_ada(at(950 + second / 50 * gain)) }
  expect bench.ada().is_stuck == (gain == 10)
}

test "ten minutes with no order neither run the clock nor reset it" {
  var bench = Bench.new(harvest_with([:yard]))
  for _ in 0..40 { bench.hear_ada(:yard) }
  bench.harvest.is_finishing = true
  for _ in 0..600 { bench.hear_ada(:yard) }
  bench.harvest.is_finishing = false
  for _ in 0..20 { bench.hear_ada(:yard) }
  expect bench.alarms() == []
  bench.hear_ada(:yard)
  expect bench.ada().is_stuck
}

test "entering or leaving a row, a dock or the yard is moving" {
  (one, other): (Place, Place) = each(
    (:headland(1000), at(0)),
    (at(0), :row(row_2, 0)),
    (:yard, :headland(0)),
    (:yard, :dock(1)),
    (:dock(1), :dock(2)),
  )
  expect not is_near(one, other) and not is_near(other, one)
  expect is_near(one, one) and is_near(other, other)
}

test "a missed poll sets off no alarm, and silence resets the clock" {
  var bench = picking_at(900)
  for _ in 0..=55 { bench.hear_ada(at(950)) }
  missed = each(9, 10)
  for _ in 0..missed { bench.round([none]) }
  expect bench.alarms() == []
  for _ in 0..if missed == 9 { 1 } else { 60 } { bench.hear_ada(at(950)) }
  expect bench.ada().is_stuck == (missed == 9)
}

test "a robot that's freed has the whole limit again" {
  var bench = picking_at(900)
  for _ in 0..=each(60, 100) { bench.hear_ada(at(950)) }
  expect account(bench.harvest).contains("stuck, row 1 at 9.5 m")
  _ = obey(edit bench.harvest, "freed ada")
  for _ in 0..60 { bench.hear_ada(at(950)) }
  expect bench.alarms().size == 1
  bench.hear_ada(at(950))
  expect bench.alarms().size == 2
}

test "a robot isn't stuck as it takes its order, however short the limit is" {
  var bench = Bench.new(harvest_with([:yard]), limit: 1ms)
  for place in [Place.yard, :yard, :headland(50), :headland(100)] { bench.hear_ada(place) }
  expect bench.ada().is_on_job()
}

type Step = Int where -12 <= it <= 12

test "the alarm comes just when a plain search of the reports finds a spot" (steps: List<Step>) {
  var bench = Bench.new(picking_at(5000).harvest, limit: 3s)
  var depths: List<Int> = [5000]
  for step in steps { depths.push((depths[depths.size - 1] + step).clamp(0, 9000)) }

  var is_stuck = false
  for now, depth in depths {
    bench.hear_ada(at(depth))
    for since in 0..=now - 3 {
      if depths[since..=now].all(later => (later - depths[since]).abs() <= 10) { is_stuck = true }
    }

    expect bench.ada().is_stuck == is_stuck
  }
}

// Each robot takes any order to move at once, and is otherwise at rest with this charge and tray.
fn Bench.stand(edit self, seconds: Int, charge: MilliwattHours = 40_000, tray: Percent = 0) {
  for _ in 0..seconds {
    @round(@harvest.robots().map(robot => {
      place: Place = match robot.task {
        :dock(dock) => :dock(dock)
        :go_to_yard => :yard
        else => robot.known().place
      }

      some(stopped(robot.number, place, charge, tray))
    }))
  }
}

fn Bench.failures(self) -> List<Text> { @told.filter(line => line.contains("doing nothing")) }

fn Bench.closed(self) -> [Int] { @harvest.field.closed_docks }

fn Bench.lists_dead_dock(self) -> Bool { account(@harvest).contains("still doing nothing") }

fn docked(places: [Place], docks: Int) -> Bench { Bench.new(harvest_with(places, rows: [], docks)) }

test "a dock that gives neither charge nor unloading for the limit is closed" {
  var bench = docked([:dock(1)], docks: 2)
  (charge, tray) = each((40_000, 0), (100_000, 1))
  bench.stand(60, charge, tray)
  expect bench.told == []
  bench.stand(3, charge, tray)
  expect bench.told == [
    "Dock 1 is doing nothing for ada. Dock 1 is closed, until you type `open dock 1`.",
    "ada goes to dock 2.",
  ]
}

test "only a new highest charge or lowest tray resets a docking's clock" {
  var bench = docked([:dock(1)], docks: 2)
  bench.stand(20, 40_000, tray: 50)
  bench.stand(20, 39_000, tray: 51)
  (charge, tray, is_gain) = each((40_000, 50, false), (40_001, 51, true), (39_000, 49, true))
  bench.stand(21, charge, tray)
  expect bench.closed().is_empty() == is_gain

  // A gain in one doesn't lower the mark for the other.
  bench.stand(40, 40_000, tray: 50)
  expect bench.closed() == [1]
}

test "a missed poll closes no dock, and silence resets a docking's clock" {
  var bench = docked([:dock(1)], docks: 2)
  bench.stand(56)
  missed = each(9, 10)
  for _ in 0..missed { bench.round([none]) }
  bench.stand(if missed == 9 { 0 } else { 60 })
  expect bench.closed() == []
  bench.stand(1)
  expect bench.closed() == [1]
}

test "a rested robot in a dead dock sets off nothing, unless it has to charge on for far work" {
  var bench = docked([:dock(1)], docks: 3)
  bench.stand(600, 92_000)
  expect bench.told == []

  far_row = Row { number: 1, mouth: 380_000, length: 100 }
  bench = Bench.new(harvest_with([:dock(1)], rows: [far_row], docks: 3))
  bench.stand(600, 92_000)
  expect bench.closed() == [1] and bench.ada().is_stuck
}

test "a robot that charges on for far work blames no dock while it reads within 1% of full" {
  charge = each(98_999, 99_000)
  far_row = Row { number: 1, mouth: 403_000, length: 100 }
  var bench = Bench.new(harvest_with([:dock(1)], rows: [far_row], docks: 2))
  bench.stand(61, charge)
  expect bench.closed().is_empty() == (charge == 99_000)
}

test "a robot is stuck in the second dock that fails for it, even if that's the last" {
  var bench = docked([:dock(1)], docks: each(2, 3))
  bench.stand(600)
  expect bench.closed() == [1] and not bench.lists_dead_dock()
  expect bench.told[2..] == [
    "Dock 2 is doing nothing for ada. It's the second, so the fault may be the robot's, and this dock stays open.",
    "ada is stuck at dock 2. It blocks dock 2 until it's freed.",
  ]
}

test "being rested or freed wipes a robot's record, but a new harvest or open dock doesn't" {
  var bench = docked([:dock(1)], docks: 3)
  bench.stand(70)
  event = each("rested", "freed", "new harvest", "open dock 1", "freed ada")
  match event {
    "rested" => bench.stand(1, 90_000)
    "freed" => {
      bench.stand(60)
      _ = obey(edit bench.harvest, "freed ada")
    }
    "new harvest" => { expect bench.harvest.begin_again() }
    else => { _ = obey(edit bench.harvest, event) }
  }

  bench.stand(61)
  is_wiped = event is "rested" | "freed"
  expect bench.closed().has(2) == is_wiped and bench.ada().is_stuck != is_wiped
}

test "a dock that the supervisor closed isn't held against its robot" {
  var bench = docked([:dock(1)], docks: 3)
  bench.stand(50)
  _ = obey(edit bench.harvest, "close dock 1")
  bench.stand(62)
  expect bench.closed() == [1]
  bench.stand(1)
  expect bench.closed() == [1, 2] and not bench.ada().is_stuck
}

// The power has failed under Ada and Bo, who is left in the last dock.
fn power_cut() -> Bench {
  var bench = docked([:dock(1), :dock(2)], docks: 2)
  bench.stand(61)
  bench
}

test "the last dock stays open, and is told of once, through silence and a restart" {
  var bench = power_cut()
  for _ in 0..20 { bench.round([none, none]) }
  bench.stand(100)
  bench.harvest.fleet.resume(200, 10_000)
  bench.watch = Watch.new(2, 60s)
  bench.stand(100)
  expect bench.closed() == [1] and bench.lists_dead_dock()
  expect bench.failures() == [
    "Dock 1 is doing nothing for ada. Dock 1 is closed, until you type `open dock 1`.",
    "Dock 2 is doing nothing for bo. It's the last open dock, so it stays open and bo stays in it.",
  ]

  bench.stand(1, 40_001)
  expect not bench.lists_dead_dock()
  bench.stand(60, 40_001)
  expect bench.lists_dead_dock() and bench.failures().size == 3
}

test "a dead dock that's no longer the last has the limit again, and is then closed" {
  var bench = power_cut()
  bench.stand(100)
  _ = obey(edit bench.harvest, "open dock 1")
  expect not bench.lists_dead_dock()
  bench.stand(60)
  expect bench.closed() == []
  bench.stand(1)
  expect bench.closed() == [2]
}

test "the robot in a last dead dock still gives way to one in danger" {
  var bench = power_cut()
  bench.stand(1)
  bench.round([stopped(2, :yard, 4999), stopped(1, :dock(2), 40_000)])
  expect bench.harvest.robots()[1].task is :go_to_yard
}

test "a robot that's jammed on its way out of a dead dock is stuck, and the dock isn't blamed" {
  var bench = docked([:dock(1)], docks: 2)
  bench.stand(30)
  expect bench.harvest.fleet.try_assign(0, :go_to_yard)
  for _ in 0..200 {
    bench.round([Report { ..stopped(bench.ada().number, :dock(1), 40_000), is_stopped: false }])
  }

  expect bench.ada().is_stuck and bench.failures() == []
}
