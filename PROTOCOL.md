# What a robot has to do

A robot listens on TCP. For each poll the keeper connects, sends one line of JSON, reads one line back and closes. Several robots may share an address, as they do behind a radio gateway. Nothing is encrypted or signed, so keep robots on a network of their own.

## The poll

    {"robot":"ada","number":7,"order":{"do":"pick","row":3,"from_cm":0,"to_cm":4000}}

A poll with no `order` only asks for a report. A poll may arrive late, so a robot takes an order **only if its `number` is higher than the robot's own**, or equal to it in the case of a stop. That order replaces the one before, and the number becomes the robot's.

| `order` | The robot |
|-|-|
| `{"do":"stop"}` | stands still |
| `{"do":"pick","row":3,"from_cm":0,"to_cm":4000}` | drives to `from_cm` in that row, backing up if it stands past there, and then picks away from the mouth until it's at `to_cm` or its tray is full |
| `{"do":"leave_row"}` | backs out onto the headland |
| `{"do":"go_to_yard"}` | drives to the yard, from the headland or a dock |
| `{"do":"dock","dock":2}` | drives into that dock, where it's unloaded and charged for as long as it stays |

A job has a robot back up by at most 100 cm, and always ends deeper than the robot stands. When an order ends, the robot stands still. It may go on with an order while it's out of contact. When it's switched on or reboots, it stands still and adds 1 to the number that it had before, which cancels any order that's still on its way. Robots avoid each other by themselves on the headland and in the yard.

## The report

    {"robot":"ada","number":7,"stopped":false,"place":{"in":"row","row":3,"cm":1250},"battery_mwh":310000,"capacity_mwh":500000,"tray_percent":40}

The robot takes the poll's order first, and then reports.

- `number` is the robot's own, which is 0 when it's new.
- `stopped` is a promise that it's at rest, and won't move until it takes another order.
- All numbers are whole, and none is negative. `number` is at most 2^53, `tray_percent` at most 100, and `battery_mwh` at most `capacity_mwh`, which is above 0.
- `tray_percent` has to be 0 once the tray has been unloaded.
- `place` is `{"in":"yard"}`, `{"in":"dock","dock":2}`, `{"in":"headland","cm":300}` from the yard, or `{"in":"row","row":3,"cm":1250}` from the row's mouth. It's a row or a dock until the robot is completely clear of it.

A report that's malformed, comes from another robot or names a row that the field lacks counts as no answer. So does one from a dock numbered below 1, or from more than a meter past the end of its row. One from a dock above the field's last is believed, and the robot is sent to the yard.
