// Gives each reload a number, and keeps the orders that are still open.
import bytes { Bytes }
import ./refusal { Refusal }
import ./reloads { Reload }

pub data Order { reload: Reload, acknowledged_by: Text? = none }

// `open` is keyed by the orders' numbers, lowest first.
pub type OrderBook { pub readonly open: Map<Int, Order> = Map(), pub readonly last_number: Int = 0 }
  claim @last_number >= 0 and every number, _ in @open { 1 <= number <= @last_number }

  // **Order numbers.** This covers any method that's added later, too.
  claim every method { reuses_no_number(old self, self) }

pub OrderBook is Bytes

// Each open order either was open before, for the same reload, or has a higher number than any
// that was ever issued. So a number that has ended can't come back.
pub spec fn reuses_no_number(before: OrderBook, after: OrderBook) -> Bool {
  after.last_number >= before.last_number and every number, order in after.open {
    number > before.last_number or before.open.get(number)?.reload == order.reload
  }
}

pub fn OrderBook.new() -> OrderBook { OrderBook {} }

// Ends the orders that are no longer needed, and issues one for each reload that has none.
pub fn OrderBook.update(edit self, needed: [Reload]) {
  claim every _, order in @open { needed.has(order.reload) }

  still_needed = Set.of(needed)
  @open.retain((_, order) => still_needed.has(order.reload))

  ordered = Set.of(@open.map((_, order) => order.reload))
  for reload in needed {
    if ordered.has(reload) { continue }
    @last_number += 1
    @open[@last_number] = Order { reload }
  }
}

// The first team to acknowledge an order has the job. It stays open until reports show it's done.
pub fn OrderBook.acknowledge(edit self, number: Int, team: Str) {
  claim if succeeds {
    @open.get(number) is some(order) and order.acknowledged_by == team
  }

  claim if fails { identical(self, old self) }

  if not 1 <= number <= @last_number { fail Refusal.unknown_order(number) }
  edit order = @open.get(number) else fail Refusal.order_ended(number)
  if order.acknowledged_by is some(other) and other != team {
    fail Refusal.order_taken(number, other)
  }

  order.acknowledged_by = team
}
