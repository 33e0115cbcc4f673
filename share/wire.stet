// The messages between the keeper and a robot. PROTOCOL.md says what they mean.
import json { Json }
import ./field { Centimeters, MilliwattHours, Percent }

pub const max_line_bytes = 65_536

// JSON readers in other languages may round a larger number.
pub type OrderNumber = Int where 0 <= it <= 1 << 53

// A poll with no order only asks for a report.
pub data Poll is Json { robot: Text, number: Int, order: Order? = none }

pub type Order = stop | pick(Pick) | leave_row | go_to_yard | dock(Dock)
pub Order is Json { tag = :member("do") }

pub data Pick { row: Int, from_cm: Centimeters, to_cm: Centimeters }
pub data Dock { dock: Int }

pub data Report is Json {
  robot: Text,
  number: OrderNumber,
  stopped: Bool,
  place: Position,
  battery_mwh: MilliwattHours,
  capacity_mwh: MilliwattHours,
  tray_percent: Percent,
}
  where 0 < capacity_mwh and battery_mwh <= capacity_mwh,
    "capacity_mwh has to be above 0, and at least battery_mwh"

pub type Position = yard | dock(Dock) | headland(OnHeadland) | row(InRow)
pub Position is Json { tag = :member("in") }

pub data OnHeadland { cm: Centimeters }
pub data InRow { row: Int, cm: Centimeters }
