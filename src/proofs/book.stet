// Lemmas that tie the book's sorted maps to the plain lists of priority.stet.
part of book

proof fn put_joins_the_queue(side: Side, queue: Queue, entry: sorted.Entry<Rank, Resting>) {
  require is_ranked(side, queue, entry.key.arrival)
  require entry.key.by_price
    == if side == :buy { -entry.value.interest.limit } else { entry.value.interest.limit }
  claim sorted.with_entry(queue.entries(), entry).map(each => each.value)
    == priority.joined(side, queue.entries().map(each => each.value), entry.value)

  all = queue.entries()
  orders = all.map(each => each.value)
  at = sorted.count_below(all, entry.key)
  limit = entry.value.interest.limit
  splits_at_rank(all, entry.key)
  filter_all(orders[..at], order => priority.allows(side, order.interest.limit, limit))
  filter_none(orders[at..], order => priority.allows(side, order.interest.limit, limit))
  filter_none(orders[..at], order => not priority.allows(side, order.interest.limit, limit))
  filter_all(orders[at..], order => not priority.allows(side, order.interest.limit, limit))
}

proof fn cancel_edits_one_entry(queue: Queue, rank: Rank, id: Str, quantity: Quantity?) {
  require queue.is_valid() and queue.value_of(rank) is not none
  require every entry in queue.entries() { (entry.key == rank) == (entry.value.id == id) }
  claim if queue.value_of(rank) is some(order) {
    before = queue.entries().map(each => each.value)
    after = match priority.left_of(order, quantity) {
      some(left) => sorted.with_entry(queue.entries(), sorted.Entry { key: rank, value: left })
      none => sorted.without_key(queue.entries(), rank)
    }

    after.map(each => each.value) == priority.canceled(before, id, quantity)
      and priority.is_harmless(before, priority.canceled(before, id, quantity), id, quantity)
  }

  all = queue.entries()
  splits_at_rank(all, rank)
  priority.cancel_of_one(all.map(each => each.value), sorted.count_below(all, rank), id, quantity)
}

proof fn splits_at_rank(all: [sorted.Entry<Rank, Resting>], rank: Rank) {
  require sorted.is_ascending(all)
  claim every i in 0..all.size { (all[i].key < rank) == (i < sorted.count_below(all, rank)) }

  if all.size > 0 { splits_at_rank(all[1..], rank) }
}

// After a fill, more can match at a price only if both fronts allow it.
proof fn what_is_left_at(before: Book, after: Book, volume: Int, price: Int) {
  require volume >= 0 and is_filled(before, after, volume)
  claim if after.orders(:buy).first() is some(bid)
      and after.orders(:sell).first() is some(ask)
      and ask.interest.limit <= price <= bid.interest.limit {
    auction.volume_at(before.open_interest(), price)
      >= volume + min(bid.interest.quantity, ask.interest.quantity)
  } else {
    auction.volume_at(before.open_interest(), price) <= volume
  }

  priority.fill_lowers_every_price(:buy, before.orders(:buy), price, volume)
  priority.fill_lowers_every_price(:sell, before.orders(:sell), price, volume)
  priority.front_decides(:buy, after.orders(:buy), price)
  priority.front_decides(:sell, after.orders(:sell), price)  // The sides go by the same argument.
}
