# Notes

README.md explains the words that are used here.

## Rules that must always hold
1. A robot is never sent to a row unless its estimated charge covers the job, the return trip and the reserve.
2. No two robots are directed toward each other in one row, and none is directed into one that's standing there. That includes backing up.
3. A dock is reassigned only after its occupant is confirmed gone, even if it was given up, the dock was closed or opened, or the occupant was freed.
4. Nobody is sent to a closed dock.
5. A silent robot blocks its row until it's found, and a stuck one until it's freed or found, even across a restart.
6. From the alarm until it's freed or found, a stuck robot is sent no order but a stop, even across a restart.
7. Every meter of every row is handed to some robot, and none is written off as picked when it wasn't. Nothing counts as picked that lies beyond a robot's last answer on that job.
8. Every moment of a robot's time is in the supervisor's account exactly once.
9. Robots in danger get docks before all others, and none is left with no dock coming while a docked robot could give way.
10. No robot is sent from a dock to a job with fruit in its tray, or with less than 90% charge. That's 60% in a run that's given `--quick-unload`, and in no other.

## Other rules that a user would notice
Recalls
- A robot is recalled when its tray is 95% full, or when it can't pick another meter and still get home with its reserve. A stuck one isn't recalled.
- When more pickers are half spent than there are open docks, the most spent come in early, as many as will find a dock. How far a battery is spent counts from when the robot was last home and rested, or with `--quick-unload`, unloaded and well charged.
- Robots between a recalled one and the row's mouth are backed out. One that has only finished its stretch waits for them.

Docks
- Among themselves, robots in danger queue in the same order as the rest.
- Only a robot that has confirmed a stop, and isn't stuck, is in danger or is put out of a dock. A rested one is never in danger, however large the reserve.
- A rested robot leaves its dock only for work, or for another that's waiting. One leaves for each that waits, the first in FIELD first.
- A dock is being vacated from when its occupant is sent away. For a robot in danger, and for fruit with `--quick-unload`, that lasts until the occupant falls silent or is stuck. But one missed poll is enough for another rested robot to be sent out.
- The docks that are free or being vacated count for those at the front of the queue.
- When no robot could begin any of what's left at 90%, each that could begin some of it when full queues for a dock, and keeps it until it can, or has to give way or leave for fruit. Silent and stuck robots, and the rows that they block, don't hold that up. Its time above 90% counts as waiting.

With `--quick-unload`
- While a robot waits for which another left its dock early, all with fruit go ahead of all without, but for those in danger. A dock that's simply free, or that a rested robot leaves, goes by the usual order.
- A robot that would be in danger in the yard doesn't leave its dock for fruit.

Jobs
- A robot goes on to another row without docking if it has half its charge and its tray is at most half full. It only queues if there's no job for it.
- The best charged robot chooses first. It takes an empty row before a shared one, an unfinished row before a new one, and then the nearest.
- With more free robots than empty rows, a stretch of 20 m or more is split, and a second robot picks behind the first.
- A robot at rest at most 100 cm past the start of an unpicked stretch backs up to it, if the job ends deeper than it stands and the gap behind is clear. Otherwise it takes the next stretch ahead, or leaves the row.
- A job uses at most nine tenths of the charge above the reserve. It's cut short if it stops being affordable at the robot's rates, or at the cautious driving rate that it was sized by, even if a low reading is the only cause.
- A robot is stopped if another turns up in its way. For a picker, that includes the gap past the end of its job, and the gap behind its start while it may be backing up.
- A job is over once its robot is found, or reports moving on an order that the keeper has no record of. Later answers change nothing of what it picked.
- The supervisor is told that a row is picked once nothing is left of it and no robot has a job there.
- The account calls a stretch too far if no robot on the field could begin it when full, and the keeper runs on until `finish`. It doesn't while a robot has a job there, or one has never answered.

Learning
- Each rate is measured over at least a meter and what is, or at that rate should be, 10% of the battery. A rate rises at once, by up to double, and falls by a quarter of the difference. It doubles sooner if the robot uses at least twice as much, whatever the readings' errors.
- Only ground that's gained counts, and not rolling past a job's end. What a driving robot uses while it gains none for more than ten answers is left out. An answer from over 20 cm behind an earlier one drops the measurement so far. A missed poll doesn't.
- A rate is confirmed by a full measurement that's no higher than the rate that follows from it. Until then, jobs are sized and a robot at rest is recalled with caution:
  - Before 1% of the battery has been measured, jobs are short for picking, and driving is costed as picking.
  - After that, picking is costed as measured so far, and driving at the most that the errors allow.
  - A short job that the robot has to drive to needs only its rates.
- Nothing is learned from a robot that backs up until it's more than 10 cm deeper than it stood, and that time counts as driving.

Silent and stuck robots
- When a robot falls silent or is stuck in a row, those nearer the mouth come out, and those beyond it stand still to save their charge.
- Until it confirms a stop, a silent or stuck robot also blocks the row or dock that it was sent to. Time alone never frees a row or a dock.
- A robot that was found and carried away rejoins when it answers.
- The spot where a robot is stuck may be any that it has reported from. The wait for the poll that carries an order counts as time on it, but a robot that answers that it has set off has until its next answer to move. Time spent being told to stop doesn't count.
- Neither of `--stuck-after`'s clocks runs for a stuck robot. One round puts at most `--silent-after` on either, so a keeper that was frozen doesn't blame the robots.
- What's typed is obeyed before that round's alarms, so `freed` and `open dock` never undo one that the supervisor hasn't seen.

Failed and closed docks
- A docking's clock starts afresh, with its highest charge and lowest tray, whenever a robot comes to need the open dock that it's in. It doesn't run while the robot is on an order to move.
- A robot has "had a dock closed" only if its own docking failed, and not by `close dock`. Being found, a restart, `open dock` and setting out at 60% with `--quick-unload` don't clear that.
- A last dock that's doing nothing is told of once for each docking. It stays in the account, even through silence, until its robot gains, leaves or no longer needs it, or it's no longer the only open dock. Its robot gives way to one in danger.
- Once another dock is opened, such a dock gets the whole limit again, from the charge that its robot has then, and is closed if that runs out.
- A robot that charges on past 90% for far work isn't rested when a docking is judged. So a dead dock is closed under it, and at a second it's stuck. But its clock doesn't run while it reads 99% or more with an empty tray, since it may be full.
- A closed dock that's taken out of FIELD isn't listed and can't be opened, and is still closed if it's put back.

Runs
- A silent or stuck robot holds up the end of a run, even after `finish`, and so does one that needs a dock while they're all closed or dead. A missed poll doesn't.
- If the keeper can't save or print, it stops the robots and exits. Output that's merely unread holds nothing up, and past 16 MB it's dropped and counted.
- A keeper that is killed, or can't save, loses the account's time since its last save.
- A robot that's being told to stop counts as waiting. So does one that was on the move when the keeper froze for `--silent-after` or longer, unless any robot's poll was pending. Then the time goes under what it was last doing.
- A STATE folder belongs to one list of rows and robots' names. The other settings may change between runs, and hold from the start of the next. The first guesses only count in a new folder.
- `--new-harvest` keeps the learned rates and all that's known of stuck robots and failed docks, and is refused while a robot may still be picking.
