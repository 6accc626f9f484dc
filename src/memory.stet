// Keeps memory free for juries that are sitting. Once three quarters of it is in use, the store
// refuses all but the tiniest additions, and a ballot can be larger than that. So announcements,
// entries and reports have to stop sooner.
import error
import semaphore
import tasks
import server/config

// A change can't look at the memory itself, so what it's told is out of date by whatever others
// save meanwhile. Letting only so many go at once bounds that. The room that's left for them is
// also enough to hash the password of a juror who logs in.
pub const max_at_once = 32
const max_row_bytes = 256 << 10  // about what the largest plan or brief takes

pub locked port Growth = semaphore.Semaphore

// What the memory was like just before a change.
pub type Usage { is_full: Bool }

// Calls `save`, whose change has to call `check_not_full` if it adds a competition, an entry or a
// report.
pub fn with_usage<R: Copy + Owned>(save: fn(Usage) -> R fails error.Error) -> R {
  semaphore.with_permit(Growth, () => {
    save(Usage { is_full: not config.has_memory_for_growth(max_at_once * max_row_bytes) })
  }) catch tasks.CancelReason(_) {
    fail error.unavailable("the server is too busy to save it")
  }
}

// This refuses in the same way as the store does when it's full.
pub fn check_not_full(usage: Usage) {
  if usage.is_full {
    fail error.new_with_cause(
      507,
      "the rest of memory is kept for juries",
      :no_memory,
      code: "memory",
    )
  }
}
