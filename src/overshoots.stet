// Saves the overshoots that got `ERR not-saved`. Their machines may send nothing more, and a
// restart would forget them.
import tasks
import server/rules
import server/saved_state
import ./name { BatchId }
import ./progress
import ./state { State, database }
import ./unsaved { Unsaved }

const retry_interval = 1s
const max_saves_at_once = 1000  // These share the disk's syncs.

pub fn keep_saving() {
  while tasks.sleep(retry_interval) is :woke { save_all() }
}

// Stops at the first failure, since the others need the same disk.
pub fn save_all() {
  claim never uses Unsaved except [Unsaved.batches, save]

  _ = tasks.map(Unsaved.batches(), max_tasks: max_saves_at_once, id => save(id)) catch e {
    Log.line("can't save an overshoot: {e}")
  }
}

fn save(id: BatchId) {
  // Only the batch's own hottest unsaved reading is saved, and only if it's an overshoot.
  claim never uses progress.Progress.after except [State.record_overshoot]
  claim before State.record_overshoot(_, batch, reading) {
    batch == id
      and any Unsaved.pending(asked) returned noted {
        asked == id and noted.extremes?.hottest == reading
      }
  }

  // Nothing is let go until that's on disk.
  claim never uses Unsaved.forget
  claim before Unsaved.mark_saved(batch, saved, next) {
    batch == id
      and next is none
      and Unsaved.pending(id) returned saved
      and saved_state.Database<State>.change<Bool> returned true
  }

  pending = Unsaved.pending(id)
  hottest = pending.extremes?.hottest else return
  if not database.state().is_overshot_by(id, hottest) { return }

  is_recorded = database.change(rules.no_caller(), (state, tx) => {
    tx.allow_when_full()  // It mustn't wait for memory, or for more room than the store's reserve.
    state.record_overshoot(id, hottest)
  })

  // The overshoot stands for the batch's other unsaved readings, as it does when a READ saves it.
  if is_recorded { Unsaved.mark_saved(id, pending, none) }
}
