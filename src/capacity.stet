// Keeps large sessions from filling the server's memory, or holding up small ones.
//
// The store makes one change at a time, in the order that they come, and the largest take a third
// of a second. So large work waits here, where small work can pass it and reviewers take turns.
import error
import runtime
import settings
import server/slots
import ./auction
import ./sessions { Excerpt, max_file_bytes }

// ## Memory

// The largest session takes about a third of this to save or to replay. The store and other
// requests need room beside it, and the runtime stops large tasks well short of its limit.
const needed_gib = 1

// Only a test has no limit.
fn memory_limit() -> Int { runtime.read(:memory_limit) else (16 << 30) }

// With any less, a session could be accepted and then never get its report.
pub fn check_memory() {
  limit = memory_limit()
  if limit < needed_gib << 30 {
    fail settings.invalid(
      "STET_MEMORY",
      "the server needs at least {needed_gib}G of memory for the largest sessions, and its limit is {limit >> 20}M",
    )
  }
}

// What the uploads that are waiting their turn may hold. The usual quarter leaves too little to
// save one of them.
pub fn body_memory() -> Size { memory_limit() / 8 }

// ## Taking turns

// Work is large if it has over a twentieth of what the largest session may.
const large_bytes = max_file_bytes / 20
const large_messages = auction.max_messages / 20

pub fn is_large(symbol: Excerpt) -> Bool {
  symbol.text.size > large_bytes or symbol.line_numbers.size > large_messages
}

// Work passes any of these in this order, so that two can't wait for each other.
type Gate = large_replays | memory | large_saves | medium_saves | small_saves

// How many may be through this gate at once, on the whole server.
fn Gate.width(self) -> Int {
  match self {
    :large_replays => 3  // This leaves five workers for other symbols.
    :memory => memory_limit() / (needed_gib << 30)
    :large_saves | :medium_saves => 1
    :small_saves => 4
  }
}

fn Gate.run<R>(self, patience: Duration, work: fn() -> R fails error.Error) -> R {
  slots.run_when_free(@name, () => @width(), patience, work)
    else fail error.unavailable("the work was canceled, or waited too long for its turn")
}

// An upload that waits this long at a gate gets a 503, before it has saved anything. After two such
// waits, it still has the time to finish within its route's limit.
const upload_patience = 4m

// A session of up to this size is so quick to save that several may go at once.
const small_session_bytes = 65_536

// Shows that a session has waited its turn. It's only lent, so it can't be kept for later.
pub unique type SaveTurn {}

// Waits for a turn, and runs `save`, which reads and saves a session of this size. It only queues
// with sessions of about that size.
pub fn with_turn_to_save<R: Owned>(bytes: Size, save: fn(SaveTurn) -> R fails error.Error) -> R {
  if bytes <= small_session_bytes { return Gate.small_saves.lend_turn(save) }
  if bytes <= large_bytes { return Gate.medium_saves.lend_turn(save) }
  Gate.memory.run(upload_patience, () => Gate.large_saves.lend_turn(save))
}

fn Gate.lend_turn<R: Owned>(self, save: fn(SaveTurn) -> R fails error.Error) -> R {
  @run(upload_patience, () => save(SaveTurn {}))
}

pub fn replay_large_symbol(replay: fn() fails error.Error) {
  Gate.large_replays.run(forever, () => Gate.memory.run(forever, replay))
}

// A worker waits here, so it relies on `replay_large_symbol` to leave the others free.
pub fn save_large_report(save: fn() fails error.Error) { Gate.large_saves.run(forever, save) }
