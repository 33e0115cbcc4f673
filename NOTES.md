# Notes

## Open questions
These were decided without the owner.

- **Should a dock that's given up for fruit go to a lower robot with an empty tray?** By the order of the queue it would, but the ticket says that the fruit is served first. So today, while a robot waits for which another left early, all with fruit go ahead of all without, but for those in danger. A dock that's simply free, or that a rested robot leaves, goes by the usual order.
- **Should a rate that an earlier release learned wrongly be forgotten?** Today it's kept, since it can't be told from a thirsty robot's. A robot that's already grounded stays so until it has a job that it can afford, or a new STATE folder.
- **Should a job go on when a low reading is all that makes it unaffordable?** Today it's cut short, since allowing for the error would spend the reserve. That takes a job that was given with less than a fifth of the battery to spare, or a rate that the errors have raised.

## Rules that must always hold
1. A robot is never sent to a row unless its estimated charge covers the job, the return trip and the reserve.
2. No two robots are directed toward each other in one row, and none is directed into one that's standing there. That includes backing up.
3. A dock is reassigned only after its occupant is confirmed gone, even if it was given up, the dock was closed or opened, or the occupant was freed.
4. A silent robot blocks its row until it's found, even if the keeper restarts.
5. Every meter of every row is handed to some robot, and none is written off as picked when it wasn't. Nothing counts as picked that lies beyond a robot's last answer on that job.
6. Every moment of a robot's time is in the supervisor's account exactly once.
7. No robot is left in danger, with no dock coming, while a docked robot could give way.
8. From the alarm until it's freed or found, a stuck robot is sent no order but a stop, even across a restart.
9. Nobody is sent to a closed dock, or to pick in a row where a stuck robot stands.
10. With `--quick-unload`, no robot is sent from a dock to a job with fruit in its tray, or with less than 60%.
11. `--quick-unload` holds only for the run that it's given to. Without it, no order depends on whether a robot is well charged.
12. Robots in danger get docks before all others.

## Other rules that a user would notice
Recalls
- A robot is recalled when its tray is 95% full, or when it can't pick another meter and still get home with its reserve.
- When more pickers are half spent than there are docks, the most spent come in early, as many as will find a dock.
- Robots between a recalled one and the row's mouth are backed out. One that has only finished its stretch waits for them.

Docks
- Robots in danger come first in the queue. Among them, the order is the same as among the rest.
- Unless it gives way, or `--quick-unload` finds it a job or has it leave for fruit, a robot stays docked until it's rested, which is an empty tray and 90% charge. After that it leaves only for work, or for another that's waiting.
- When no robot could begin any of what's left at 90%, each that could begin some of it when full queues for a dock, and keeps it until it can, or has to give way or leave for fruit. Silent and stuck robots, and the rows that they block, don't hold that up. Its time above 90% counts as waiting.
- Only a robot that has confirmed a stop, and isn't stuck, is in danger, or gives way. A rested one is never in danger, however large the reserve.
- For a robot in danger, a dock is being vacated from when its occupant is sent away until that one falls silent or is stuck. A free dock counts as coming even while a robot that might be anywhere blocks it.

With `--quick-unload`
- A robot in the yard that may go on to another row without docking is still given a job if there is one, and only queues if there isn't.
- A quick turnaround starts a new trip, so how far a robot's battery is spent, for early recalls, counts from when it was last home, unloaded and well charged.
- A robot doesn't wait for more charge when all that it can afford is a very short job.
- A robot that's charging on for far work leaves for fruit too. One that would be in danger in the yard doesn't.
- The docks that are free or being vacated are for those at the front of the queue, and count just as they do for a robot in danger.
- A robot that has had a dock closed is only cleared by 90% or `freed`, however many quick turnarounds it makes.

Jobs
- A robot goes on to another row without docking if it has half its charge and its tray is at most half full.
- The best charged robot chooses first. It takes an empty row before a shared one, an unfinished row before a new one, and then the nearest.
- With more free robots than empty rows, a stretch of 20 m or more is split, and a second robot picks behind the first.
- A robot at rest at most 100 cm past the start of an unpicked stretch backs up to it, if the job ends deeper than it stands and the gap behind is clear. Otherwise it takes the next stretch ahead, or leaves the row.
- A job is over once its robot is found, or reports moving on an order that the keeper has no record of. Later answers change nothing of what it picked.
- The supervisor is told that a row is picked once nothing is left of it and no robot has a job there.
- A job uses at most nine tenths of the charge above the reserve. It's cut short if it stops being affordable at the robot's rates, or at the cautious driving rate that it was sized by.
- A robot is stopped if another turns up in its way. For a picker, that includes the gap past the end of its job, and the gap behind its start while it may be backing up.
- The account calls a stretch too far if no robot on the field could begin it when full, and the keeper runs on until `finish`. It doesn't while a robot has a job there, or one has never answered.

Learning
- Driving and picking have separate rates, each measured over at least a meter and what is, or at its rate should be, 10% of the battery. A rate rises at once, by up to double, and falls by a quarter of the difference. It doubles sooner if the robot uses at least twice as much, whatever the readings' errors.
- Only ground that's gained counts, and not rolling past a job's end. What a driving robot uses while it gains none for more than ten answers is left out. An answer from over 20 cm behind an earlier one drops the measurement so far. A missed poll doesn't.
- A rate is confirmed by a full measurement that's no higher than the rate that follows from it. Until then, jobs are sized and a robot at rest is recalled with caution:
  - Before 1% of the battery has been measured, jobs are short for picking, and driving is costed as picking.
  - After that, picking is costed as measured so far, and driving at the most that the errors allow.
  - A short job that the robot has to drive to needs only its rates.
- Nothing is learned from a robot that backs up until it's more than 10 cm deeper than it stood, and that time counts as driving.

Silence
- When a robot falls silent in a row, those nearer the mouth come out, and those beyond it stand still to save their charge.
- A robot that has never answered might be anywhere, so it blocks every row and dock.
- It goes on blocking them until it has confirmed a stop or is found, since it may hold an order from before this STATE folder. That takes a second poll. The same goes for one that's moving on an order that the keeper has no record of.
- A robot is found when it answers again, or the supervisor says that it has been carried away. Time alone never frees a row or a dock.
- A robot that was found and carried away rejoins when it answers.

Stuck robots
- The spot may be any that the robot has reported from. The wait for the poll that carries an order counts as time on it, but a robot that answers that it has set off has until its next answer to move. Time spent being told to stop doesn't count.
- Until it confirms the stop, a stuck robot also blocks the row or dock that it was sent to. Neither clock runs while it's stuck, and it isn't recalled.
- `freed` on a robot that's also silent ends its being stuck, and it goes on blocking as a silent one.
- One round puts at most `--silent-after` on either clock, so a keeper that was frozen doesn't blame the robots.
- What's typed is obeyed before that round's alarms, so `freed` and `open dock` never undo one that the supervisor hasn't seen.

Failed and closed docks
- A docking's clock starts afresh, with its highest charge and lowest tray, whenever a robot comes to need the open dock that it's in. It doesn't run while the robot is on an order to move.
- A robot has "had a dock closed" only if its own docking failed, and not by `close dock`. Being found, a restart and `open dock` don't clear that.
- A last dock that's doing nothing is told of once for each docking. It stays in the account through silence and restarts, until its robot gains, leaves or no longer needs it, or it's no longer the only open dock.
- Once another dock is opened, such a dock gets the whole limit again, from the charge that its robot has then, and is closed if that runs out.
- The robot in such a dock still gives way to one in danger.
- A robot that charges on past 90% for far work isn't rested when a docking is judged. So a dead dock is closed under it, and at a second it's stuck. But its clock doesn't run while it reads 99% or more with an empty tray, since it may be full.
- A closed dock that's taken out of FIELD isn't listed and can't be opened, and is still closed if it's put back.

Runs
- A run ends when the picking is done and every robot on the field is home, unloaded and at least half charged. A silent or stuck robot holds that up, even after `finish`, but a missed poll doesn't. So does one that needs a dock while they're all closed or dead.
- If the keeper can't save or print, it stops the robots and exits. Output that's merely unread holds nothing up, and past 16 MB it's dropped and counted.
- The account covers the whole harvest, but not the time when no keeper was running. One that is killed, or can't save, loses the time since its last save.
- A robot that's being told to stop counts as waiting. So does all the time for which the keeper was frozen, though the robots may have gone on picking.
- A STATE folder belongs to one list of rows and robots' names. The other settings may change between runs, and hold from the start of the next. The first guesses only count in a new folder.
- `--new-harvest` keeps the learned rates and all that's known of stuck robots and failed docks, and is refused while a robot may still be picking.
