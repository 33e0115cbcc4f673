// What a robot says of itself, and whether that can be true of this field.
import /share/field { Field, MilliwattHours, Percent, Place }
import /share/wire { OrderNumber }

pub data Reading { place: Place, charge: MilliwattHours, capacity: MilliwattHours, tray: Percent }
  where capacity > 0

pub data Report { number: OrderNumber, is_stopped: Bool, reading: Reading }

// How far past a row's end a robot may say that it is. To believe a wilder report would be to cross
// off its whole job, and to take the row for empty.
const max_overshoot = 100

// Returns none if the report names a place that the field can't have. A dock above the field's last
// is believed, since a robot may have been in it when it was taken out of FIELD.
pub fn Report.from_wire(sent: wire.Report, field: Field) -> Report? {
  claim if result is some(report) {
    report.number == sent.number
      and report.is_stopped == sent.stopped
      and is_same_place(sent.place, report.reading.place, field)
      and report.reading.charge == sent.battery_mwh
      and report.reading.capacity == sent.capacity_mwh
      and report.reading.tray == sent.tray_percent
  }

  claim (result is not none) == match sent.place {
    :yard | :headland(_) => true
    :dock(at) => at.dock >= 1
    :row(at) => field.row(at.row) is some(row) and at.cm <= row.length + 100
  }

  place: Place = match sent.place {
    :yard => :yard
    :dock(at) => if at.dock >= 1 { :dock(at.dock) } else { return none }
    :headland(at) => :headland(at.cm)
    :row(at) => {
      row = try field.row(at.row)
      if at.cm > row.length + max_overshoot { return none }
      :row(row, at.cm)
    }
  }

  reading = Reading {
    place,
    charge: sent.battery_mwh,
    capacity: sent.capacity_mwh,
    tray: sent.tray_percent,
  }

  Report { number: sent.number, is_stopped: sent.stopped, reading }
}

spec fn is_same_place(sent: wire.Position, place: Place, field: Field) -> Bool {
  match place {
    :yard => sent is :yard
    :dock(dock) => sent is :dock(at) and at.dock == dock
    :headland(along) => sent is :headland(at) and at.cm == along
    :row(row, depth) =>
      sent is :row(at) and at.row == row.number and at.cm == depth and field.rows.has(row)
  }
}
