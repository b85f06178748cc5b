// Compares the saved reports of two reviews. Nothing is saved for a comparison, so it can't go
// stale or outlast either review.
//
// One symbol can have 500,000 events on each side, so its reports are read a stretch at a time.
import error
import ./access { Viewer }
import ./auction { Shares }
import ./differences { Difference, Timeline }
import ./replay { Event }
import ./reports { Summary }
import ./state { Review, State }
import ./wording

pub data Side { id: Text, review: Review }

// Two of the viewer's reviews of the same file.
pub type Pair { pub readonly before: Side, pub readonly after: Side }

// A symbol that has finished on both sides.
pub data Symbol { name: Text, before: Summary, after: Summary }

pub fn Pair.open(state: State, viewer: Viewer, before_id: Str, after_id: Str) -> Pair {
  (before, after) = (viewer.review(state, before_id), viewer.review(state, after_id))
  error.check(
    before.has_same_file(after),
    "These reviews are of different files, so they can't be compared.",
  )

  Pair {
    before: Side { id: before_id, review: before },
    after: Side { id: after_id, review: after },
  }
}

pub fn Pair.is_finished(self) -> Bool {
  @before.review.is_finished() and @after.review.is_finished()
}

// Returns none if the symbol is still waiting on either side.
pub fn Pair.symbol(self, state: State, viewer: Viewer, name: Str) -> Symbol? {
  before = try viewer.summary(state, @before.id, name)
  Symbol { name, before, after: try viewer.summary(state, @after.id, name) }
}

// Returns the symbols that have finished on both sides, in byte order.
pub fn Pair.symbols(self, state: State, viewer: Viewer) -> List<Symbol> {
  viewer.summaries(state, @before.id).filter_map(((name, before)) => {
    Symbol { name, before: try before, after: try viewer.summary(state, @after.id, name) }
  })
}

// ## Reading a symbol's two reports side by side

// The next line to compare, and the page of each timeline that would have it.
pub data Place { line: Int = 0, before_page: Int = 1, after_page: Int = 1 }

// All the events that each side has for one run of lines.
pub data Stretch { before: Timeline, after: Timeline, next: Place? }

const end_of_file = Int.max_value()

// The two timelines' pages needn't end on the same lines, so a stretch stops where either one ends.
pub fn Pair.stretch(self, state: State, viewer: Viewer, symbol: Symbol, place: Place) -> Stretch {
  var before = viewer.timeline_page(state, @before.id, symbol.name, place.before_page)
  var after = viewer.timeline_page(state, @after.id, symbol.name, place.after_page)
  before_end = end_of_page(before, place.before_page, symbol.before)
  after_end = end_of_page(after, place.after_page, symbol.after)
  end = min(before_end, after_end)
  before.retain(event => place.line <= event.line <= end)
  after.retain(event => place.line <= event.line <= end)

  var next: Place? = none
  if end != end_of_file {
    next = Place {
      line: end + 1,
      before_page: place.before_page + if before_end == end { 1 } else { 0 },
      after_page: place.after_page + if after_end == end { 1 } else { 0 },
    }
  }

  Stretch {
    before: Timeline { events: before, tick: @before.review.tick },
    after: Timeline { events: after, tick: @after.review.tick },
    next,
  }
}

// The last line that a page of a timeline speaks for.
fn end_of_page(events: [Event], page: Int, summary: Summary) -> Int {
  if page == summary.page_count { return end_of_file }
  events.last()?.line else panic("only an empty timeline has an empty page")
}

pub fn Stretch.differences(self) -> List<Difference> { differences.between(@before, @after) }

// Returns the symbol's first `limit` differences on line `from` or later.
pub fn Pair.differences_from(
  self,
  state: State,
  viewer: Viewer,
  symbol: Symbol,
  from: Int,
  limit: Size,
) -> List<Difference> {
  var found = List<Difference>()
  var next: Place? = Place {
    line: from,
    before_page: page_with(
      from,
      symbol.before,
      page => viewer.timeline_page(state, @before.id, symbol.name, page),
    ),
    after_page: page_with(
      from,
      symbol.after,
      page => viewer.timeline_page(state, @after.id, symbol.name, page),
    ),
  }

  while next is some(place) and found.size < limit {
    stretch = @stretch(state, viewer, symbol, place)
    found += stretch.differences()
    next = stretch.next
  }

  found.truncate(limit)
  found
}

// Finds the page of a timeline that speaks for a line, by a binary search.
fn page_with(
  line: Int,
  summary: Summary,
  events_on: fn(Int) -> List<Event> fails error.Error,
) -> Int {
  pages = List.filled_by(summary.page_count, i => i + 1)
  pages[pages.partition_point(page => end_of_page(events_on(page), page, summary) < line)]
}

// ## Adding up

// `rejections` has the number under each rule that was broken.
pub data Totals {
  uncrossed: Shares = 0,
  continuous: Shares = 0,
  rejections: Map<Literal, Int> = Map(),
}

fn Totals.add(edit self, timeline: Timeline) {
  claim @uncrossed == old @uncrossed + timeline.events.sum(event => shares_in(event))
  claim every rule: Literal {
    (@rejections.get(rule) else 0)
      == ((old @rejections).get(rule) else 0)
        + timeline.events.count(event => wording.rule_broken_by(event) == rule)
  }

  for event in timeline.events {
    facts = differences.facts_in(event, timeline.tick)
    if facts.shares is some(shares) { @uncrossed += shares }
    if facts.rule is some(rule) { @rejections.get_or_insert(rule, 0) += 1 }
  }
}

spec fn shares_in(event: Event) -> Int {
  :uncrossed(verdict) = event.outcome else return 0
  min(verdict.chosen.demand, verdict.chosen.supply)
}

// A symbol that differs. `change` is in its shares uncrossed.
pub data Changed { symbol: Text, line_count: Size, change: Int, first: Difference }

// What the `symbol_count` symbols that have finished on both sides come to.
pub data Comparison {
  symbol_count: Size = 0,
  before: Totals = Totals {},
  after: Totals = Totals {},
  changed: List<Changed> = [],
}

// The symbol with the largest change, up or down, comes first, and ties go by symbol.
pub fn Pair.compare(self, state: State, viewer: Viewer) -> Comparison {
  var comparison = Comparison {}
  for symbol in @symbols(state, viewer) {
    comparison.add(symbol, place => @stretch(state, viewer, symbol, place))
  }

  comparison.changed.sort_by(changed => (-changed.change.abs(), changed.symbol[..]))
  comparison
}

fn Comparison.add(edit self, symbol: Symbol, stretch_at: fn(Place) -> Stretch fails error.Error) {
  earlier_change = @after.uncrossed - @before.uncrossed
  var line_count: Size = 0, first: Difference? = none, next: Place? = Place {}
  while next is some(place) {
    stretch = stretch_at(place)
    @before.add(stretch.before)
    @after.add(stretch.after)
    found = stretch.differences()
    line_count += found.size
    if first is none { first = found.first() }
    next = stretch.next
  }

  @symbol_count += 1
  @before.continuous += symbol.before.continuous_volume
  @after.continuous += symbol.after.continuous_volume
  change = @after.uncrossed - @before.uncrossed - earlier_change
  @changed.push(Changed { symbol: symbol.name, line_count, change, first: first else return })
}
