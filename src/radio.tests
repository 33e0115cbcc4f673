import /share/field { Place }
import ./samples { row_1, stopped }

fn answer_to(place: Str, robot: Str = "ada") -> Answer {
  line = """
    \{"robot":"{robot}","number":7,"stopped":true,"place":{place},"battery_mwh":5,"capacity_mwh":100000,"tray_percent":9}
    """
  understand(line.bytes, "ada", Field { rows: [row_1], docks: 2 })
}

fn heard_from(place: Place) -> Answer { :heard(stopped(7, place, charge: 5, tray: 9)) }

test "a report is taken as it was sent" {
  expect answer_to(`{"in":"yard"}`) == heard_from(:yard)
  expect answer_to(`{"in":"dock","dock":2}`) == heard_from(:dock(2))
  expect answer_to(`{"in":"dock","dock":3}`) == heard_from(:dock(3))
  expect answer_to(`{"in":"headland","cm":30}`) == heard_from(:headland(30))
  expect answer_to(`{"in":"row","row":1,"cm":30}`) == heard_from(:row(row_1, 30))
}

test "a report that can't be trusted counts as no answer" {
  expect answer_to(`{"in":"yard"}`, robot: "bo") == :unheard("another robot answered")
  expect answer_to(`{"in":"dock","dock":0}`) == :unheard("it isn't anywhere in this field")
  expect answer_to(`{"in":"row","row":0,"cm":30}`) == :unheard("it isn't anywhere in this field")
  expect answer_to("[") is :unheard(why) and why.starts_with("its report is malformed")
}

test "a place far past the end of its row counts as no answer, but an overshoot doesn't" {
  expect answer_to(`{"in":"row","row":1,"cm":10100}`) == heard_from(:row(row_1, 10_100))
  expect answer_to(`{"in":"row","row":1,"cm":10101}`) == :unheard("it isn't anywhere in this field")
}
