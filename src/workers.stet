// Replays symbols in the background.
//
// The work queue shares the workers among reviewers, but it's only in memory. So each review also
// has a saved job, which hands the queue its waiting symbols, and is run again after a crash. It
// hands over a few at a time, so that one reviewer's own reviews take turns too.
import cores
import error
import json { Json }
import runtime
import sha256
import system
import tasks
import server/http
import server/jobs
import server/private_rows { Private }
import server/rules as authors
import server/saved_state { Operator, Tx }
import server/slots
import server/store
import server/work_queue
import ./access
import ./capacity { worker_count, workers_per_review, workers_per_reviewer }
import ./reports { Report }
import ./sessions { Session }
import ./state { ReviewKey, State, SymbolKey, database, max_reviews }

// Only so many jobs run at once. So each ends after a few symbols, and leaves the rest of its
// review to a new one at the back of the line.
const max_running_reviews = 512
const symbols_per_turn = 20

pub locked port Replays = work_queue.Queue<SymbolKey, ()>

// There's room for every symbol that the running reviews can hand over.
pub fn new_queue() -> work_queue.Queue<SymbolKey, ()> {
  work_queue.new(max_running_reviews * workers_per_review, reserve: 0)
}

// `after` is the last symbol that an earlier turn took. `large` lists the symbols that wait for
// room, and is empty in a job that an earlier version saved (see "Large symbols" in capacity.stet).
data Unfinished { reviewer: Text, review: Text, after: Text = "", large: List<Text> = [] }
Unfinished is Json { is_saved = true }

data UnfinishedReviews {}

UnfinishedReviews is jobs.Queue {
  name = "unfinished reviews"
  Value = Unfinished
}

// Call this in the change that saves the review's waiting symbols.
pub fn start_review(edit tx: Tx, reviewer: Str, review: Str, session: Session) {
  large = capacity.list_large_symbols(session)
  UnfinishedReviews {}.add(edit tx, reviewer, Unfinished { reviewer, review, large })
}

pub fn add_background(edit router: http.Router<Text>) {
  router.background(() => {
    options = jobs.Options {
      waits: [1s, 5s, 1m],
      give_up: :not_ever,
      max_concurrent: max_running_reviews,
      max_concurrent_per_owner: max_reviews,
      try_timeout: 1h,
    }

    UnfinishedReviews {}.run(
      database,
      :exact,
      job => take_turn(job.value),
      queue_next_turn,
      options,
    )
  })

  database.background(edit router, operator => run_workers(key => replay_symbol(operator, key)))
}

fn run_workers(replay: concurrent fn(SymbolKey) fails error.Error) {
  tasks.each_index(worker_count, _ => work_queue.worker(Replays, key => replay(key)))
}

// Replays a review's next few symbols, and returns the job for its next turn if it needs one.
fn take_turn(job: Unfinished) -> Unfinished? {
  keys = waiting_after(job, job.after, symbols_per_turn)
  if keys.size < symbols_per_turn {
    // The last turn goes back for any symbols that failed, and is tried until none is left.
    replay_all(job.reviewer, waiting_after(job, "", system.no_limit), job.large)
    return none
  }

  // What fails is still waiting, for the last turn.
  replay_all(job.reviewer, keys, job.large) catch _ {}
  Unfinished { ..job, after: keys[keys.size - 1].2 }
}

fn waiting_after(job: Unfinished, symbol: Str, limit: Int) -> List<SymbolKey> {
  store.read_state(database.state(), state => {
    waiting = state.waiting.all().under((job.reviewer, job.review))
    waiting.after((job.reviewer, job.review, symbol)).limit(limit).keys()
  })
}

fn queue_next_turn(edit _state: State, edit tx: Tx, _job: Unfinished, next: Unfinished?) {
  if next is some(job) { UnfinishedReviews {}.add(edit tx, job.reviewer, job) }
}

// ## Waiting for a worker

// Returns once each of these symbols has been replayed. A large one waits for room before it takes
// one of its reviewer's slots, so that it doesn't keep their small ones waiting too.
fn replay_all(reviewer: Str, keys: [SymbolKey], large: [Text]) {
  runtime.set_tenant(tenant_number(reviewer))
  each_with_review_slot(keys, key => {
    capacity.with_room_if_listed(key.2, large, () => {
      with_reviewer_slot(reviewer, () => work_queue.call(Replays, key))
    })
  })
}

// A symbol that fails doesn't stop the others.
fn each_with_review_slot(keys: [SymbolKey], replay: concurrent fn(SymbolKey) fails error.Error) {
  failures = tasks.map(keys, max_tasks: workers_per_review, key => {
    replay(key) catch e { return some(e) }
    none
  })

  for failure in failures {
    if failure is some(e) { fail e }
  }
}

fn with_reviewer_slot(reviewer: Str, replay: fn() fails error.Error) {
  slots.run_when_free("replays for {reviewer}", () => workers_per_reviewer, forever, replay)
    else fail error.unavailable("the replay was canceled")
}

// The work queue gives turns to tenants, which are numbers other than 0. A saved job has none until
// it's given one.
fn tenant_number(reviewer: Str) -> Int {
  Int((sha256.sha256(reviewer).be64(0) else panic("a hash has 32 bytes")) >> 2) + 1
}

// ## What a worker does

fn replay_symbol(operator: Operator, key: SymbolKey) {
  (reviewer, id, _) = key
  found = store.read_state(database.state(), state => {
    viewer = access.replayer_for(operator, reviewer)
    stored = state.waiting.get(key) else return none
    (viewer.review(state, id), copy viewer.own(stored))
  })

  // There's none if the review was deleted, or an earlier try finished this symbol.
  (review, excerpt) = found else return
  report = cores.compute(
    () => Frozen.of(reports.report_on(review.rules, excerpt.messages(review.tick)))
  ) else fail error.unavailable("the replay was canceled")

  capacity.with_turn_if_large(excerpt, () => save_as_owner(operator, key, report))
}

fn save_as_owner(operator: Operator, key: SymbolKey, report: Report) {
  database.change(authors.no_caller(), (state, tx) => {
    tx.act_for(operator, key.0)
    save_report(edit state, access.writer_for(tx), key, report)
  })
}

fn save_report(edit state: State, viewer: access.Viewer, key: SymbolKey, report: Report) {
  require viewer.reviewer() == key.0

  if not state.waiting.has(key) { return }

  (reviewer, id, symbol) = key
  if viewer.summary(state, id, symbol) is not none { panic("a waiting symbol has no report") }

  // This step and the next tell the proof of `State.rules` which rows are being replaced.
  prove state.summaries.row(key) is some(row) and row.owner == reviewer
  state.waiting.remove(key)
  state.summaries.put(key, Private(reviewer, some(report.summary)))
  state.add_timeline(key, report.pages)

  var review = viewer.review(state, id)
  prove state.reviews.row((reviewer, id)) is some(row) and identical(row, Private(reviewer, review))
  review.finished_count += 1
  review.rejection_count += report.summary.rejection_count
  state.reviews.put((reviewer, id), Private(reviewer, review))
}
