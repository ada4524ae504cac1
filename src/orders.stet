// Gives each reload a number, and keeps the orders that are still open.
import bytes { Bytes }
import ./refusal { Refusal }
import ./reloads { Reload }

pub data Order { reload: Reload, acknowledged_by: Text? = none }

// `open` is keyed by the orders' numbers, lowest first.
pub type OrderBook { pub readonly open: Map<Int, Order> = Map(), pub readonly last_number: Int = 0 }
  claim @last_number >= 0 and every number, _ in @open { 1 <= number <= @last_number }

  // **Order numbers.** This covers any method that's added later, too.
  claim every method { reuses_no_number(old self, self) }

pub OrderBook is Bytes

// Each open order either was open before, for the same reload, or has a higher number than any
// that was ever issued. So a number that has ended can't come back.
pub spec fn reuses_no_number(before: OrderBook, after: OrderBook) -> Bool {
  after.last_number >= before.last_number and every number, order in after.open {
    number > before.last_number or before.open.get(number)?.reload == order.reload
  }
}

pub fn OrderBook.new() -> OrderBook { OrderBook {} }

// Ends the orders that are no longer needed, and issues one for each reload that has none.
pub fn OrderBook.update(edit self, needed: [Reload]) {
  claim every _, order in @open { needed.has(order.reload) }
  claim every reload in needed { @has_order_for(reload) }
  claim if (old self).has_no_repeats() and reloads.has_one_per_piece(needed) { @has_no_repeats() }
  claim keeps_jobs(old self, self)

  still_needed = Set.of(needed)
  @open.retain((_, order) => still_needed.has(order.reload))

  ordered = Set.of(@open.map((_, order) => order.reload))
  for done, reload in needed {
    invariant every kept in ordered { @has_order_for(kept) }
    invariant every earlier in needed[..done] { @has_order_for(earlier) }
    invariant every _, order in @open {
      ordered.has(order.reload) or needed[..done].has(order.reload)
    }

    invariant if (old self).has_no_repeats() and reloads.has_one_per_piece(needed) {
      @has_no_repeats()
    }

    if ordered.has(reload) { continue }
    @last_number += 1
    @open[@last_number] = Order { reload }
  }
}

// The first team to acknowledge an order has the job. It stays open until reports show it's done.
pub fn OrderBook.acknowledge(edit self, number: Int, team: Str) {
  claim succeeds == (old self).is_free_for(number, team)
  claim if succeeds { gives_job(old self, self, number, team) }
  claim if fails { identical(self, old self) }

  if not 1 <= number <= @last_number { fail Refusal.unknown_order(number) }
  edit order = @open.get(number) else fail Refusal.order_ended(number)
  if order.acknowledged_by is some(other) and other != team {
    fail Refusal.order_taken(number, other)
  }

  order.acknowledged_by = team
}

// ## The terms of the claims

pub spec fn OrderBook.has_order_for(self, reload: Reload) -> Bool {
  any _, order in @open { order.reload == reload }
}

// No two open orders are for the same reload.
pub spec fn OrderBook.has_no_repeats(self) -> Bool {
  every number, order in @open {
    every other_number, other in @open { other.reload != order.reload or other_number == number }
  }
}

// A job that's still open has the number and the team that it had, and a new one has no team yet.
pub spec fn keeps_jobs(before: OrderBook, after: OrderBook) -> Bool {
  every number, order in after.open {
    if before.has_order_for(order.reload) {
      before.open.get(number) == order
    } else {
      order.acknowledged_by is none
    }
  }
}

pub spec fn OrderBook.is_free_for(self, number: Int, team: Str) -> Bool {
  @open.get(number) is some(order)
    and (order.acknowledged_by is none or order.acknowledged_by == team)
}

// That order now has the team's name, and nothing else has changed.
pub spec fn gives_job(before: OrderBook, after: OrderBook, number: Int, team: Str) -> Bool {
  after.open.get(number) is some(order)
    and order.acknowledged_by == team
    and before.open.get(number)?.reload == order.reload
    and after.last_number == before.last_number
    and every other: Int {
      other == number or after.open.get(other) == before.open.get(other)
    }
}
