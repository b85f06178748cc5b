// The stored data, and the rules that it follows.
import server/attachments
import server/private_rows { Private }
import server/saved_state { Tx }
import server/store { OnDisk, Table }
import ./replay { Event, Rules }
import ./sessions { Excerpt }
import ./reports { Summary }
import ./ticks { Tick }

pub const max_reviews = 100

// One uploaded session, and the rules to replay it under. `name` is its file's name.
pub data Review {
  name: Text,
  uploaded_at: Moment,
  file: attachments.File,
  tick: Tick,
  rules: Rules,
  symbol_count: Size,
  finished_count: Size = 0,
  rejection_count: Size = 0,
} where finished_count <= symbol_count

// A reviewer's id and a review's, then a symbol, and then a page's number, which counts from 1.
pub type ReviewKey = (Text, Text)
pub type SymbolKey = (Text, Text, Text)
pub type PageKey = (Text, Text, Text, Int)

pub type State {
  pub reviews: Table<ReviewKey, Private<Review>> = Table(),

  // The messages of each symbol that hasn't been replayed yet.
  pub waiting: Table<SymbolKey, Private<Excerpt>, OnDisk> = Table(),

  // Every symbol has a row here, which is none while it's waiting.
  pub summaries: Table<SymbolKey, Private<Summary?>, OnDisk> = Table(),
  pub timelines: Table<PageKey, Private<List<Event>>, OnDisk> = Table(),
}

pub State is store.Tables

pub const database = saved_state.Database<State>.new()

pub fn State.remove_review(edit self, key: ReviewKey) {
  // A new table won't compile until it's listed here.
  State { reviews: _, waiting: _, summaries: _, timelines: _ } = self
  @reviews.remove(key)
  _ = @waiting.remove_range(:under(key))
  _ = @summaries.remove_range(:under(key))
  _ = @timelines.remove_range(:under(key))
}

// Deletes one of a removed member's reviews, and returns false if they have none left. The library
// calls it as that member.
pub fn State.remove_next_review(edit self, edit tx: Tx, _member_id: Str) -> Bool {
  [key] = @reviews.all().under(tx.user_id).limit(1).keys() else return false
  @remove_review(key)
  true
}

pub State is saved_state.Stored {
  keeps_members = true
  keeps_files = true
  keeps_jobs = true

  // This runs after every change, whichever route or job made it. If a rule is broken, nothing is
  // saved.
  fn rules(before: State, after: State, edit tx: Tx) {
    // A new table won't compile until it's listed here.
    State { reviews, waiting, summaries, timelines } = after
    user = tx.user_id

    only_own = reviews.all_changes(before.reviews, (key, _, row) => is_own(user, key.0, row))
      and waiting.all_changes(before.waiting, (key, _, row) => is_own(user, key.0, row))
      and summaries.all_changes(before.summaries, (key, _, row) => is_own(user, key.0, row))
      and timelines.all_changes(before.timelines, (key, _, row) => is_own(user, key.0, row))
    kept_only_own = tx.keeps_rule("a reviewer can change only their own rows", only_own)
    proved require kept_only_own

    within_limit = reviews.count_under(user) <= max(max_reviews, before.reviews.count_under(user))
    tx.guard_rule(
      "a reviewer has at most 100 reviews",
      within_limit,
      message: "You have 100 reviews. Delete one before you upload another.",
    )
  }
}

// Whether a changed row is under the user's key and, unless it was removed, is theirs to read.
fn is_own<T>(user_id: Str, key_owner: Str, row: Private<T>?) -> Bool {
  key_owner == user_id and if row is some(kept) { kept.owner == user_id } else { true }
}
