// How much memory the server needs.
import runtime
import settings

// The largest session takes about a third of this to save or to replay. The store and other
// requests need room beside it, and the runtime stops large tasks well short of its limit.
const needed_gib = 1

// None is no limit.
fn memory_limit() -> Int? { runtime.read(:memory_limit) }

// With any less, a session could be accepted and then never get its report.
pub fn check_memory() {
  if memory_limit() is some(limit) and limit < needed_gib << 30 {
    fail settings.invalid(
      "STET_MEMORY",
      "the server needs at least {needed_gib}G of memory for the largest sessions, and its limit is {limit >> 20}M",
    )
  }
}
