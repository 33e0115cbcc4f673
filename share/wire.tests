const report = `{"robot":"ada","number":7,"stopped":false,"place":{"in":"row","row":3,"cm":1250},"battery_mwh":310000,"capacity_mwh":500000,"tray_percent":40}`

test "polls are written as PROTOCOL.md shows them" {
  pick = Pick { row: 3, from_cm: 0, to_cm: 4000 }
  expect json.encode(Poll { robot: "ada", number: 7, order: :pick(pick) })
    == `{"robot":"ada","number":7,"order":{"do":"pick","row":3,"from_cm":0,"to_cm":4000}}`
  expect json.encode(Poll { robot: "ada", number: 7 }) == `{"robot":"ada","number":7}`
  expect json.encode(Order.stop) == `{"do":"stop"}`
  expect json.encode(Order.leave_row) == `{"do":"leave_row"}`
  expect json.encode(Order.go_to_yard) == `{"do":"go_to_yard"}`
  expect json.encode(Order.dock(Dock { dock: 2 })) == `{"do":"dock","dock":2}`
}

test "reports are read as PROTOCOL.md shows them" {
  expect json.decode<Report>(report).place == :row(InRow { row: 3, cm: 1250 })
  expect json.encode(json.decode<Report>(report)) == report
  expect json.decode<Position>(`{"in":"yard"}`) == :yard
  expect json.decode<Position>(`{"in":"dock","dock":2}`) == :dock(Dock { dock: 2 })
  expect json.decode<Position>(`{"in":"headland","cm":300}`) == :headland(OnHeadland { cm: 300 })
}

test "a report that can't be true is refused" {
  (good, bad) = each(
    ("310000", "500001"),
    ("310000", "-1"),
    ("1250", "-5"),
    (":40", ":101"),
    (`"stopped":false,`, ""),
  )
  expect json.try_decode<Report>(report.replace(good, bad)) is none
}
