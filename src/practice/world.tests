import /share/field { Row }
import /share/wire { Pick }

fn two_robots() -> World {
  field = Field { rows: [Row { number: 1, mouth: 500, length: 1000 }], docks: 1 }
  World.new(field, [Machine.new("ada", Build {}), Machine.new("bo", Build {})])
}

fn World.tell(edit self, robot: Str, order: Order, number: Int? = none, seconds: Int = 0) {
  next = (@machines.map(machine => machine.number).max() else 0) + 1
  _ = @answer(Poll { robot, number: number else next, order })
  for _ in 0..seconds { @pass_second() }
}

const far_half = Order.pick(Pick { row: 1, from_cm: 500, to_cm: 1000 })

test "a robot drives to its stretch, picks it and stops, and ignores a late order" {
  var world = two_robots()
  world.tell("ada", far_half, number: 2)
  world.tell("ada", :stop, number: 1, seconds: 200)
  report = world.answer(Poll { robot: "ada", number: 2 }) else panic("ada answers")
  expect report.stopped and report.place == :row(InRow { row: 1, cm: 1000 })
  expect report.battery_mwh == 100_000 - 10 * 20 - 5 * 400 - 200 and report.tray_percent == 3
  expect world.unpicked_cm() == 500 and world.accidents.is_empty()
}

// The keeper's trials only mean something if the world notices these.
test "each kind of accident is noticed" {
  var world = two_robots()
  world.tell("ada", far_half, seconds: 200)
  world.tell("bo", far_half, seconds: 15)
  world.tell("ada", :leave_row, seconds: 60)
  world.tell("bo", :go_to_yard, seconds: 1)
  world.tell("bo", :leave_row, seconds: 60)
  world.tell("ada", :dock(Dock { dock: 1 }))
  world.tell("bo", :dock(Dock { dock: 1 }), seconds: 60)
  world.machines[0].charge = 0
  world.machines[0].position = :yard
  world.pass_second()
  expect world.accidents.keys() == [
    "bo and ada are heading for each other",
    "bo and ada collided",
    "bo got an order that it can't follow",
    "bo and ada are sent to one dock",
    "bo and ada are in one dock",
    "ada ran flat",
  ]
}

test "a job that reaches another picker is noticed before they meet" {
  var world = two_robots()
  world.tell("ada", far_half, seconds: 21)
  expect world.machines[0].position == :row(InRow { row: 1, cm: 500 })
  world.tell("bo", :pick(Pick { row: 1, from_cm: 0, to_cm: 400 }), seconds: 1)
  expect world.accidents.is_empty()
  world.tell("bo", :pick(Pick { row: 1, from_cm: 0, to_cm: 600 }), seconds: 1)
  expect world.accidents.keys() == ["bo and ada are sent to one piece of a row"]
}

test "a poll whose number no report could carry gets no answer, and changes nothing" {
  var world = two_robots()
  expect world.answer(Poll { robot: "ada", number: (1 << 53) + 1, order: :go_to_yard }) is none
  expect world == two_robots()
}

type Wait = Int where 0 <= it <= 100

test "no poll ends the practice, whatever it orders" (
  is_in_row: Bool,
  polls: List<(Int, Order?, Wait)>,
) {
  var world = two_robots()
  if is_in_row { world.tell("ada", far_half, seconds: 100) }
  for (number, order, seconds) in polls {
    _ = world.answer(Poll { robot: "ada", number, order })
    for _ in 0..seconds { world.pass_second() }
  }
}

test "a job past the end of the row is an accident, even for a robot that's in the row" {
  var world = two_robots()
  world.tell("ada", far_half, seconds: 100)
  world.tell("ada", :pick(Pick { row: 1, from_cm: 900, to_cm: 1001 }), seconds: 100)
  expect world.accidents.keys() == ["ada got an order that it can't follow"]
}

test "a robot that's past the start of its job backs up to it, and then picks" {
  var world = two_robots()
  world.machines[0].position = :row(InRow { row: 1, cm: 600 })
  world.tell("ada", far_half, seconds: 2)
  expect world.machines[0].position == :row(InRow { row: 1, cm: 500 })
    and world.unpicked_cm() == 1000
  for _ in 0..100 { world.pass_second() }
  expect world.unpicked_cm() == 500 and world.accidents.is_empty()
}

test "backing up into another's job is noticed before they meet" {
  var world = two_robots()
  world.machines[0].position = :row(InRow { row: 1, cm: 600 })
  world.tell("bo", :pick(Pick { row: 1, from_cm: 0, to_cm: 510 }))
  world.tell("ada", far_half, seconds: 1)
  expect world.accidents.keys() == ["bo and ada are sent to one piece of a row"]
}

test "a jammed robot keeps its order and gets nowhere, until it's unjammed" {
  var world = two_robots()
  world.tell("ada", far_half, number: 1, seconds: 31)
  expect world.set_jammed("ada", true) and not world.set_jammed("eve", true)
  for _ in 0..100 { world.pass_second() }
  report = world.answer(Poll { robot: "ada", number: 1 }) else panic("ada answers")
  expect not report.stopped and report.place == :row(InRow { row: 1, cm: 550 })
  expect world.unpicked_cm() == 950

  expect world.set_jammed("ada", false)
  for _ in 0..100 { world.pass_second() }
  expect world.unpicked_cm() == 500
}

test "a broken dock neither charges nor unloads, until it's mended" {
  var world = two_robots()
  world.machines[0].charge = 50_000 * 100
  world.machines[0].load_cm = 600
  expect world.set_broken(1, true) and not world.set_broken(each(0, 2), true)
  world.tell("ada", :dock(Dock { dock: 1 }), seconds: 10)
  expect world.machines[0].charge == 49_990 * 100 and world.machines[0].load_cm == 600

  expect world.set_broken(1, false)
  world.pass_second()
  expect world.machines[0].charge == 50_089 * 100 and world.machines[0].load_cm == 300
}
