// The waste budget. A backup reserves the most that its race could waste before it starts, and the
// unused part only comes back when the loser has said what it spent.

pub type Budget { pub readonly limit: Duration, pub readonly committed: Duration }
  claim 0s <= @committed <= @limit
  claim every method { @limit == old @limit }

pub fn Budget.new(limit: Duration) -> Budget {
  require limit >= 0s
  claim result.limit == limit and result.committed == 0s

  Budget { limit, committed: 0s }
}

// Returns false, and reserves nothing, if there isn't that much left.
pub fn Budget.reserve(edit self, amount: Duration) -> Bool {
  require amount >= 0s
  claim result == (old @committed.micros() + amount.micros() <= @limit.micros())
  claim @committed.micros() == old @committed.micros() + if result { amount.micros() } else { 0 }

  if amount > @limit - @committed { return false }
  @committed += amount
  true
}

pub fn Budget.settle(edit self, reserved: Duration, spent: Duration) {
  require 0s <= spent <= reserved <= @committed
  claim @committed == old @committed - reserved + spent

  @committed -= reserved - spent
}

test "only what wasn't spent can be reserved again" {
  var budget = Budget.new(10s)
  expect budget.reserve(10s) and not budget.reserve(1us)
  budget.settle(10s, 4s)
  expect not budget.reserve(6s + 1us) and budget.reserve(6s)
}
