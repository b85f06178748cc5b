// The stored data, and the rules that it follows.
import server/attachments
import server/private_rows { Private }
import server/saved_state { Tx }
import server/store { OnDisk, Table }
import ./replay { Event, Rules }
import ./sessions { Excerpt, Session }
import ./reports { Summary }
import ./rule_sets { RuleSet }
import ./ticks { Tick }

// What one reviewer can keep.
pub const max_reviews = 100
pub const max_stored_gib = 1

// One uploaded session, and the rules to replay it under. `name` is its file's name.
pub data Review {
  name: Text,
  uploaded_at: Moment,
  file: attachments.File,
  tick: Tick,
  rules: Rules,
  symbol_count: Size,
  finished_count: Size = 0,
  rejection_count: Size = 0,
} where finished_count <= symbol_count

pub fn Review.rule_set(self) -> RuleSet {
  RuleSet { collar: @rules.collar, tick: @tick, transitions: @rules.transitions }
}

pub fn Review.is_finished(self) -> Bool { @finished_count == @symbol_count }

pub fn Review.has_same_file(self, other: Review) -> Bool { @file.sha256 == other.file.sha256 }

// Whether the two have the same file, name and rules.
pub fn Review.is_same_upload(self, other: Review) -> Bool {
  @has_same_file(other) and @name == other.name and @rule_set().means_the_same_as(other.rule_set())
}

// A reviewer's id and a review's, then a symbol, and then a page's number, which counts from 1.
pub type ReviewKey = (Text, Text)
pub type SymbolKey = (Text, Text, Text)
pub type PageKey = (Text, Text, Text, Int)

// A review's key, and which piece of its file this is. The store holds up everything else while it
// writes a large row.
pub type PieceKey = (Text, Text, Int)
const piece_bytes = 65_536

pub type State {
  pub reviews: Table<ReviewKey, Private<Review>> = Table(),

  // A copy of each review's file, for its reruns, since an attachment can only be sent to a client.
  // The reviews that earlier versions saved have none.
  pub copies: Table<PieceKey, Private<List<u8>>, OnDisk> = Table(),

  // The messages of each symbol that hasn't been replayed yet.
  pub waiting: Table<SymbolKey, Private<Excerpt>, OnDisk> = Table(),

  // Every symbol has a row here, which is none while it's waiting.
  pub summaries: Table<SymbolKey, Private<Summary?>, OnDisk> = Table(),
  pub timelines: Table<PageKey, Private<List<Event>>, OnDisk> = Table(),
}

pub State is store.Tables

pub const database = saved_state.Database<State>.new()

// Adds a row for each symbol of a new review, and has it wait for a worker.
pub fn State.add_symbols(edit self, reviewer: Str, id: Str, session: Session) {
  claim has_added(old self, self, reviewer, id, session.size)

  for symbol, excerpt in session {
    invariant has_added(old self, self, reviewer, id, session.size - _rest.size())

    @waiting.insert((reviewer, id, symbol), Private(reviewer, excerpt))
    @summaries.insert((reviewer, id, symbol), Private(reviewer, none))
  }
}

pub fn State.add_copy(edit self, reviewer: Str, id: Str, file: [u8]) {
  require not file.is_empty()
  claim has_added_pieces(old self, self, reviewer, id)
    and @copies.count_in(:under((reviewer, id))) > 0

  var number: Size = 0
  for piece in file.chunks(piece_bytes) {
    invariant @copies.count_in(:under((reviewer, id))) > 0 or _rest.remaining().size > 0

    @copies.insert((reviewer, id, number), Private(reviewer, copy piece))
    number += 1
  }
}

pub fn State.add_timeline(edit self, key: SymbolKey, pages: [List<Event>]) {
  claim has_added_pages(old self, self, key, pages.size)

  (reviewer, id, symbol) = key
  for i, page in pages {
    invariant has_added_pages(old self, self, key, i)

    @timelines.insert((reviewer, id, symbol, i + 1), Private(reviewer, page))
  }
}

pub fn State.remove_review(edit self, key: ReviewKey) {
  // A new table won't compile until it's listed here.
  State { reviews: _, copies: _, waiting: _, summaries: _, timelines: _ } = self
  @reviews.remove(key)
  _ = @copies.remove_range(:under(key))
  _ = @waiting.remove_range(:under(key))
  _ = @summaries.remove_range(:under(key))
  _ = @timelines.remove_range(:under(key))
}

// Deletes one of a removed member's reviews, and returns false if they have none left. The library
// calls it as that member.
pub fn State.remove_next_review(edit self, edit tx: Tx, _member_id: Str) -> Bool {
  [key] = @reviews.all().under(tx.user_id).limit(1).keys() else return false
  @remove_review(key)
  true
}

pub State is saved_state.Stored {
  keeps_members = true
  keeps_files = true
  keeps_jobs = true

  // This runs after every change, whichever route or job made it. If a rule is broken, nothing is
  // saved.
  fn rules(before: State, after: State, edit tx: Tx) {
    // A new table won't compile until it's listed here.
    State { reviews, copies, waiting, summaries, timelines } = after
    user = tx.user_id

    only_own = reviews.all_changes(before.reviews, (key, _, row) => is_own(user, key.0, row))
      and copies.all_changes(before.copies, (key, _, row) => is_own(user, key.0, row))
      and waiting.all_changes(before.waiting, (key, _, row) => is_own(user, key.0, row))
      and summaries.all_changes(before.summaries, (key, _, row) => is_own(user, key.0, row))
      and timelines.all_changes(before.timelines, (key, _, row) => is_own(user, key.0, row))
    kept_only_own = tx.keeps_rule("a reviewer can change only their own rows", only_own)
    proved require kept_only_own

    within_limit = reviews.count_under(user) <= max(max_reviews, before.reviews.count_under(user))
    tx.guard_rule(
      "a reviewer has at most 100 reviews",
      within_limit,
      message: "You have 100 reviews. Delete one before you upload another.",
    )

    kept_one_review =
      tx.keeps_rule("a change is about one review", is_about_one_review(before, after))
    proved require kept_one_review

    kept_stages = tx.keeps_rule(
      "a symbol is either waiting or reported",
      are_waiting_or_reported(before, after),
    )
    proved require kept_stages

    kept_symbols = tx.keeps_rule("a review's symbols add up", symbols_add_up(before, after))
    proved require kept_symbols

    kept_rejections =
      tx.keeps_rule("a review's rejections add up", rejections_add_up(before, after))
    proved require kept_rejections

    kept_deletes =
      tx.keeps_rule("a deleted review leaves no rows", deletes_whole_reviews(before, after))
    proved require kept_deletes

    kept_reports =
      tx.keeps_rule("a report is saved whole, and never changes", keeps_reports(before, after))
    proved require kept_reports

    kept_copies =
      tx.keeps_rule("a file's copy comes and goes with its review", keeps_copies(before, after))
    proved require kept_copies
  }
}

// Whether a changed row is under the user's key and, unless it was removed, is theirs to read.
fn is_own<T>(user_id: Str, key_owner: Str, row: Private<T>?) -> Bool {
  key_owner == user_id and if row is some(kept) { kept.owner == user_id } else { true }
}

// Whether at most one review's row changed, and every symbol that changed is that review's.
// `rejections_add_up` relies on this.
fn is_about_one_review(before: State, after: State) -> Bool {
  after.reviews.all_changes(before.reviews, (key, _, _) => {
    after.reviews.all_changes(before.reviews, (other, _, _) => other == key)
  })
    and after.summaries.all_changes(before.summaries, ((reviewer, id, _), _, _) => {
      after.reviews.get((reviewer, id)) != before.reviews.get((reviewer, id))
    })
}

fn are_waiting_or_reported(before: State, after: State) -> Bool {
  after.waiting.all_changes(before.waiting, (key, _, _) => after.is_in_one_stage(key))
    and after.summaries.all_changes(before.summaries, (key, _, _) => after.is_in_one_stage(key))
}

// A symbol's messages are kept for exactly as long as its summary is none.
fn State.is_in_one_stage(self, key: SymbolKey) -> Bool {
  @waiting.has(key) == (@summaries.get(key) is some(row) and summary_in(row) is none)
}

// Whether a review's counts moved by as much as the rows that they count.
fn symbols_add_up(before: State, after: State) -> Bool {
  after.reviews.all_changes(before.reviews, (key, old_row, new_row) => {
    (was, now) = (counts_in(old_row), counts_in(new_row))
    new_row is none
      or (now.symbols - was.symbols
          == after.summaries.count_under(key) - before.summaries.count_under(key)
        and now.waiting - was.waiting
          == after.waiting.count_under(key) - before.waiting.count_under(key))
  })
}

fn rejections_add_up(before: State, after: State) -> Bool {
  added = after.summaries.total_change(before.summaries, rejections_in)
  after.reviews.all_changes(before.reviews, (_, old_row, new_row) => {
    new_row is none or i128(counts_in(new_row).rejections - counts_in(old_row).rejections) == added
  })
}

fn deletes_whole_reviews(before: State, after: State) -> Bool {
  after.reviews.all_changes(before.reviews, (key, _, row) => {
    row is not none
      or (after.waiting.count_under(key) == 0
        and after.summaries.count_under(key) == 0
        and after.timelines.count_under(key) == 0)
  })
}

// A summary and all of its pages are saved in one change, and then stay until the review is
// deleted.
fn keeps_reports(before: State, after: State) -> Bool {
  after.summaries.all_changes(before.summaries, (key, old_row, new_row) => {
    if not after.reviews.has((key.0, key.1)) { return true }
    if old_row is some(row) and summary_in(row) is not none { return false }
    summary = summary_in(new_row else return false) else return true
    after.timelines.count_under(key) - before.timelines.count_under(key) == summary.page_count
  })
    and after.timelines.all_changes(before.timelines, ((reviewer, id, symbol, _), _, _) => {
      key = (reviewer, id, symbol)
      not after.reviews.has((reviewer, id))
        or (not before.is_reported(key) and after.is_reported(key))
    })
}

// A copy is saved in the change that adds its review, and then stays as it is until that's deleted.
fn keeps_copies(before: State, after: State) -> Bool {
  after.reviews.all_changes(before.reviews, (key, old_row, new_row) => {
    (old_row is not none and new_row is not none)
      or (after.copies.count_under(key) > 0) == (new_row is not none)
  })
    and after.copies.all_changes(before.copies, ((reviewer, id, _), _, _) => {
      after.reviews.has((reviewer, id)) != before.reviews.has((reviewer, id))
    })
}

fn State.is_reported(self, key: SymbolKey) -> Bool {
  @summaries.get(key) is some(row) and summary_in(row) is not none
}

fn rejections_in(row: Private<Summary?>) -> Int { summary_in(row)?.rejection_count else 0 }

// Only `State.rules` may come here, as a claim in main.stet says.
fn opened<T>(row: Private<T>) -> read T? { row.read(private_rows.read_as(row.owner)) }

fn summary_in(row: Private<Summary?>) -> Summary? { try opened(row) }

data Counts { symbols: Size = 0, waiting: Size = 0, rejections: Size = 0 }

fn counts_in(row: Private<Review>?) -> Counts {
  stored = row else return Counts {}
  review = opened(stored) else return Counts {}
  Counts {
    symbols: review.symbol_count,
    waiting: review.symbol_count - review.finished_count,
    rejections: review.rejection_count,
  }
}

// ## What the proofs of the rules know about the loops above

// Whether the only change is that the review has `count` more symbols, which are waiting.
spec fn has_added(before: State, after: State, reviewer: Str, id: Str, count: Int) -> Bool {
  identical(after.reviews, before.reviews)
    and identical(after.copies, before.copies)
    and identical(after.timelines, before.timelines)
    and after.waiting.count_in(:under((reviewer, id)))
      == before.waiting.count_in(:under((reviewer, id))) + count
    and after.summaries.count_in(:under((reviewer, id)))
      == before.summaries.count_in(:under((reviewer, id))) + count
    and after.summaries.sum_change(before.summaries, rejections_in) == 0
    and every key: SymbolKey {
      (identical(after.waiting.row(key), before.waiting.row(key))
          and identical(after.summaries.row(key), before.summaries.row(key)))
        or (key.0 == reviewer
          and key.1 == id
          and before.summaries.row(key) is none
          and after.waiting.row(key)?.owner == reviewer
          and after.summaries.row(key) is some(row)
          and row.owner == reviewer
          and summary_in(row) is none)
    }
}

spec fn has_added_pieces(before: State, after: State, reviewer: Str, id: Str) -> Bool {
  identical(after, State { ..before, copies: after.copies }) and every key: PieceKey {
    identical(after.copies.row(key), before.copies.row(key))
      or (key.0 == reviewer and key.1 == id and after.copies.row(key)?.owner == reviewer)
  }
}

spec fn has_added_pages(before: State, after: State, symbol: SymbolKey, count: Int) -> Bool {
  identical(after, State { ..before, timelines: after.timelines })
    and after.timelines.count_in(:under(symbol))
      == before.timelines.count_in(:under(symbol)) + count
    and every key: PageKey {
      identical(after.timelines.row(key), before.timelines.row(key))
        or ((key.0, key.1, key.2) == symbol and after.timelines.row(key)?.owner == symbol.0)
    }
}
