// The waste budget. A backup reserves the most that its race could waste before it starts, and the
// unused part only comes back when the loser has said what it spent.

pub type Budget { pub readonly limit: Duration, pub readonly committed: Duration }
  claim 0s <= @committed <= @limit
  claim every method { @limit == old @limit }

pub fn Budget.new(limit: Duration) -> Budget {
  require limit >= 0s
  claim result.limit == limit and result.committed == 0s

  Budget { limit, committed: 0s }
}

pub fn Budget.can_afford(self, amount: Duration) -> Bool {
  claim result == (@committed.micros() + amount.micros() <= @limit.micros())

  amount <= @limit - @committed
}

pub fn Budget.reserve(edit self, amount: Duration) {
  require amount >= 0s
  proved require @can_afford(amount)
  claim @committed.micros() == old @committed.micros() + amount.micros()

  @committed += amount
}

pub fn Budget.settle(edit self, reserved: Duration, spent: Duration) {
  require 0s <= spent <= reserved <= @committed
  claim @committed == old @committed - reserved + spent

  @committed -= reserved - spent
}

test "only what wasn't spent can be reserved again" {
  var budget = Budget.new(10s)
  expect budget.can_afford(10s)
  budget.reserve(10s)
  expect not budget.can_afford(1us)
  budget.settle(10s, 4s)
  expect not budget.can_afford(6s + 1us) and budget.can_afford(6s)
}
