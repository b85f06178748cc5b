// What's saved of a symbol's replay.
import ./auction { Cross }
import ./phases { Phase }
import ./replay { Event, Message, Rules }

// A timeline is saved in pages, so that showing part of a long one doesn't read all of it.
pub const events_per_page = 500

pub data Summary {
  message_count: Size,
  last_phase: Phase,
  uncross_count: Size,
  last_uncross: Cross?,
  continuous_volume: Size,
  rejection_count: Size,
  page_count: Size,
}

pub data Report { summary: Summary, pages: List<List<Event>> }

pub fn report_on(rules: Rules, messages: [Message]) -> Report {
  replayed = replay.replay(rules, messages)
  uncrosses = replayed.events.filter_map(event => {
    if event.outcome is :uncrossed(verdict) { verdict.chosen } else { none }
  })

  // An empty timeline still has a first page.
  var pages = replayed.events.chunks(events_per_page).map(page => copy page)
  if pages.is_empty() { pages.push([]) }

  summary = Summary {
    message_count: messages.size,
    last_phase: replayed.last_phase,
    uncross_count: uncrosses.size,
    last_uncross: uncrosses.last(),
    continuous_volume: replayed.continuous_volume,
    rejection_count: replayed.events.count(event => event.is_rejection()),
    page_count: pages.size,
  }

  Report { summary, pages }
}
