// Keeps large sessions from filling the server's memory, or holding up small ones.
//
// The store makes one change at a time, in the order that they come, and the largest take a third
// of a second. So large work waits here, where small work can pass it and reviewers take turns.
import error
import runtime
import settings
import server/slots
import ./auction
import ./sessions { Excerpt, Session, max_file_bytes }

// ## Memory

// The largest session takes about a third of this to save or to replay. The store and other
// requests need room beside it, and the runtime stops large tasks well short of its limit.
const needed_gib = 1

// Only a test has no limit.
fn memory_limit() -> Int { runtime.read(:memory_limit) else (16 << 30) }

// With any less, a session could be accepted and then never get its report.
pub fn check_memory() {
  limit = memory_limit()
  if limit < needed_gib << 30 {
    fail settings.invalid(
      "STET_MEMORY",
      "the server needs at least {needed_gib}G of memory for the largest sessions, and its limit is {limit >> 20}M",
    )
  }
}

// What the uploads that are waiting their turn may hold. The usual quarter leaves too little to
// save one of them.
pub fn body_memory() -> Size { memory_limit() / 8 }

// ## Workers

// A replay isn't interrupted, and the slowest take seconds. So one reviewer never gets every
// worker, and one review never gets all of its reviewer's.
pub const worker_count = 8
pub const workers_per_reviewer = 3
pub const workers_per_review = 2

// Large symbols always leave this many workers for the others.
const workers_for_small_symbols = 5

// ## Taking turns

// Work is large if it has over a twentieth of what the largest session may.
const large_bytes = max_file_bytes / 20
const large_messages = auction.max_messages / 20

// Work passes any of these in this order, so that two can't wait for each other.
type Gate = large_replays | memory | large_saves | medium_saves | small_saves

// How many may be through this gate at once, on the whole server.
fn Gate.width(self) -> Int {
  match self {
    :large_replays => worker_count - workers_for_small_symbols
    :memory => memory_limit() / (needed_gib << 30)
    :large_saves | :medium_saves => 1
    :small_saves => 4
  }
}

fn Gate.run<R>(self, patience: Duration, work: fn() -> R fails error.Error) -> R {
  slots.run_when_free(@name, () => @width(), patience, work)
    else fail error.unavailable("the work was canceled, or waited too long for its turn")
}

// ## Saving a session

// An upload that waits this long at a gate gets a 503, before it has saved anything. After two such
// waits, it still has the time to finish within its route's limit.
const upload_patience = 4m

// A session of up to this size is so quick to save that several may go at once.
const small_session_bytes = 65_536

// Shows that a session has waited its turn. It's only lent, so it can't be kept for later.
pub unique type SaveTurn {}

// Waits for a turn, and runs `save`, which reads and saves a session of this size. It only queues
// with sessions of about that size.
pub fn with_turn_to_save<R: Owned>(bytes: Size, save: fn(SaveTurn) -> R fails error.Error) -> R {
  if bytes <= small_session_bytes { return Gate.small_saves.lend_turn(save) }
  if bytes <= large_bytes { return Gate.medium_saves.lend_turn(save) }
  Gate.memory.run(upload_patience, () => Gate.large_saves.lend_turn(save))
}

fn Gate.lend_turn<R: Owned>(self, save: fn(SaveTurn) -> R fails error.Error) -> R {
  @run(upload_patience, () => save(SaveTurn {}))
}

// ## Large symbols
// A large symbol waits twice: for room before it's given to a worker, and for a turn to save its
// report. Its messages haven't been read at the first wait, so that goes by a list in its review's
// job.
//
// A job that was saved before there were such lists has an empty one. So its large symbols skip the
// first wait, but not the second, which goes by the messages themselves.

fn is_large(symbol: Excerpt) -> Bool {
  symbol.text.size > large_bytes or symbol.line_numbers.size > large_messages
}

pub fn list_large_symbols(session: Session) -> List<Text> {
  session.filter_map((symbol, excerpt) => if is_large(excerpt) { symbol } else { none })
}

pub fn with_room_if_listed(symbol: Str, large_symbols: [Text], replay: fn() fails error.Error) {
  if not large_symbols.has(symbol) { return replay() }
  Gate.large_replays.run(forever, () => Gate.memory.run(forever, replay))
}

// A worker waits here, so it relies on the first wait to leave the others free.
pub fn with_turn_if_large(symbol: Excerpt, save_report: fn() fails error.Error) {
  if not is_large(symbol) { return save_report() }
  Gate.large_saves.run(forever, save_report)
}
