// Decides what every robot does next, after a round of polls has been recorded.
import ./dispatch
import ./docks
import ./harvest { Harvest }
import ./recall

// Each step only sees the robots that the earlier ones left without a task.
pub fn plan(edit harvest: Harvest) {
  recall.review_recalls(edit harvest)
  recall.interrupt(edit harvest)
  dispatch.hand_out_jobs(edit harvest)
  recall.bring_back(edit harvest)
  docks.share_out(edit harvest)
}
