// The stored data, and the rules that it follows.
import server/private_rows { Private }
import server/saved_state { Tx }
import server/store

// One uploaded session. `name` is its file's name.
pub data Review { name: Text, uploaded_at: Moment }

// A reviewer's id, and a review's.
pub type ReviewKey = (Text, Text)

pub type State { pub reviews: store.Table<ReviewKey, Private<Review>> = store.Table() }
pub State is store.Tables

pub const database = saved_state.Database<State>.new()

// Deletes a removed member's reviews. The library calls it as that member.
pub fn State.remove_member(edit self, edit tx: Tx, _member_id: Str) {
  State { reviews: _ } = self  // A new table won't compile until it's listed here.
  _ = @reviews.remove_range(:under(tx.user_id))
}

pub State is saved_state.Stored {
  keeps_members = true

  // This runs after every change, whichever route or job made it. If a rule is broken, nothing is
  // saved.
  fn rules(before: State, after: State, edit tx: Tx) {
    State { reviews } = after  // A new table won't compile until it's listed here.

    only_own = reviews.all_changes(before.reviews, (key, _, row) => is_own(tx.user_id, key.0, row))
    tx.guard_rule("a reviewer can change only their own rows", only_own)
  }
}

// Whether a changed row is under the user's key and, unless it was removed, is theirs to read.
fn is_own<T>(user_id: Str, key_owner: Str, row: Private<T>?) -> Bool {
  key_owner == user_id and if row is some(kept) { kept.owner == user_id } else { true }
}
