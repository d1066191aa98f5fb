// Says how often a followed cell should be visited, and when it's next due.

pub type Interval = Duration where 1s <= it <= 1h

// The cell is due for a visit from `due` on.
pub data Following { interval: Interval, due: Moment }

// Returns the shorter interval and the earlier due time of those that are given.
pub fn stricter(one: Following?, other: Following?) -> Following? {
  first = one else return other
  second = other else return one
  Following { interval: min(first.interval, second.interval), due: min(first.due, second.due) }
}

// Whether a storm that was followed still is, at least as often, and is due no later.
pub spec fn is_kept_up(before: Following?, after: Following?) -> Bool {
  was = before else return true
  after is some(following) and following.interval <= was.interval and following.due <= was.due
}
