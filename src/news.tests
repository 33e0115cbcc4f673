import ./planner
import ./report { Report }
import ./samples { harvest_with, long_round, moving, round, row_1, stopped }

test "each change is told once" {
  var harvest = harvest_with([:yard], rows: [row_1])
  expect round(edit harvest, [stopped(1, :yard)]).news
    == ["ada picks row 1, from 0.0 m to 100.0 m."]
  expect round(edit harvest, [moving(2, :row(row_1, 100))]).news == []
  expect long_round(edit harvest, [none]).news == [
    "ada is silent, and was last heard from row 1 at 1.0 m. It blocks row 1 until it's found.",
    "The last poll of ada failed: it hung up",
  ]
  expect long_round(edit harvest, [none]).news == []
  expect round(edit harvest, [stopped(3, :row(row_1, 10_000), tray: 99)]).news == [
    "Row 1 is picked.",
    "ada is answering again, from row 1 at 100.0 m.",
    "ada is recalled, because its tray is full.",
    "ada leaves row 1.",
  ]
  expect round(edit harvest, [stopped(4, :yard, tray: 99)]).news == ["ada goes to dock 1."]
}

test "the supervisor is told once who gave way, and why" {
  var harvest = harvest_with([:yard, :dock(1)])
  answers: [Report?] = [stopped(1, :yard, 4999), stopped(1, :dock(1), 20_000)]
  expect round(edit harvest, answers).news
    == ["bo gives way at dock 1, because ada is waiting with less than half the reserve."]
  expect planner.plan(edit harvest, quick_unload: false) == []
}

test "a row isn't called picked until the last answer on its job" {
  var harvest = harvest_with([:yard], rows: [row_1])
  _ = round(edit harvest, [stopped(1, :yard)])
  for depth in [10_000, 1540, 10_000] {
    expect round(edit harvest, [moving(2, :row(row_1, depth))]).news == []
  }

  expect round(edit harvest, [stopped(2, :row(row_1, 10_000))]).news
    == ["Row 1 is picked.", "ada leaves row 1."]
}

test "why a poll failed is told after the rest of the round's news" {
  var harvest = harvest_with([:yard, :yard], rows: [row_1])
  expect long_round(edit harvest, [none, stopped(1, :yard)]).news == [
    "ada is silent, and was last heard from the yard.",
    "bo picks row 1, from 0.0 m to 100.0 m.",
    "The last poll of ada failed: it hung up",
  ]
}
