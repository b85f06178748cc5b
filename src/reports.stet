// What's saved of a symbol's replay.
import ./auction { Cross, Shares }
import ./phases { Phase }
import ./replay { Event, Message, Replayed, Rules }

// A timeline is saved in pages, so that showing part of a long one doesn't read all of it.
pub const events_per_page = 500

pub data Summary {
  message_count: Size,
  last_phase: Phase,
  uncross_count: Size,
  last_uncross: Cross?,
  continuous_volume: Shares,
  rejection_count: Size,
  page_count: Size,
}

pub data Report { summary: Summary, pages: List<List<Event>> }
  where summary.page_count == pages.size

// The pages have every event once and in order, and the summary agrees with them.
spec fn is_report_of(replayed: Replayed, report: Report) -> Bool {
  Report { summary, pages } = report
  uncrosses = replayed.events.filter(event => event.outcome is :uncrossed(_))
  pages.flat_map(page => page) == replayed.events
    and summary.page_count == pages.size
    and pages.size > 0
    and summary.rejection_count == replayed.events.count(event => event.is_rejection())
    and summary.last_phase == replayed.last_phase
    and summary.continuous_volume == replayed.continuous_volume
    and summary.uncross_count == uncrosses.size
    and if uncrosses.last()?.outcome is some(:uncrossed(verdict)) {
      summary.last_uncross == verdict.chosen
    } else {
      summary.last_uncross is none
    }
}

pub fn report_on(rules: Rules, messages: [Message]) -> Report {
  require messages.size <= auction.max_messages

  // No session that was accepted leaves a symbol waiting for good.
  claim never panics
  claim terminates

  claim result.summary.message_count == messages.size
  claim any replayed: Replayed {
    replay.is_replay(rules, messages, replayed) and is_report_of(replayed, result)
  }

  replayed = replay.replay(rules, messages)
  uncrosses = replayed.events.filter_map(event => {
    if event.outcome is :uncrossed(verdict) { verdict.chosen } else { none }
  })

  pages = pages_of(replayed.events)
  summary = Summary {
    message_count: messages.size,
    last_phase: replayed.last_phase,
    uncross_count: uncrosses.size,
    last_uncross: uncrosses.last(),
    continuous_volume: replayed.continuous_volume,
    rejection_count: replayed.events.count(event => event.is_rejection()),
    page_count: pages.size,
  }

  Report { summary, pages }
}

// An empty timeline still has a first page.
fn pages_of(events: [Event]) -> List<List<Event>> {
  claim result.flat_map(page => page) == events and result.size > 0

  var pages = List<List<Event>>()
  for page in events.chunks(events_per_page) {
    invariant pages.flat_map(each => each) + _rest.remaining().flat_map(each => each) == events

    pages.push(copy page)
  }

  if pages.is_empty() { pages.push([]) }
  pages
}
