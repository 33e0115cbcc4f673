// The file in which the operator describes a field and its robots.
import json { Json }
import system
import ./field { Centimeters, Field, Row }

pub data Site is Json {
  docks: Docks,
  reserve_wh: WattHours,
  gap_cm: Length = 200,
  // The first guesses for a robot that hasn't been measured.
  drive_mwh_per_m: FirstGuess = 20,
  pick_mwh_per_m: FirstGuess = 400,
  rows: List<RowEntry>,
  robots: List<RobotEntry>,
}
  where not robots.is_empty(), "there has to be a robot",
    Set.of(robots.map(robot => robot.name)).size == robots.size, "two robots have the same name"

pub data RowEntry { mouth_cm: Centimeters, length_cm: Length }
pub data RobotEntry { name: Name, address: system.Setting }

type Docks = Int where it >= 1
type WattHours = Int where 0 <= it <= 10_000_000
type Length = Centimeters where it >= 1
type FirstGuess = Int where 1 <= it <= 1_000_000_000

// The supervisor types these, and they're printed as they are.
type Name = Text where is_one_word(it), "has to be one word"

fn is_one_word(text: Str) -> Bool {
  not text.is_empty() and text.chars.all(c => not c.is_space() and not c.is_unsafe_to_print())
}

pub fn Site.field(self) -> Field {
  claim result.docks == @docks and result.rows.size == @rows.size
  claim every i, row in result.rows {
    row.number == i + 1 and row.mouth == @rows[i].mouth_cm and row.length == @rows[i].length_cm
  }

  var rows = List<Row>()
  for index, entry in @rows {
    rows.push(Row { number: index + 1, mouth: entry.mouth_cm, length: entry.length_cm })
  }

  Field { rows, docks: @docks }
}
