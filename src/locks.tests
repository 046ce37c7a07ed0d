import ./worlds { locks_of }

fn sample() -> Locks {
  locks_of([
    "holds mmap_lock; holds idle_lock",
    "holds mmap_lock; wants bus_lock",
    "wants mmap_lock; wants bus_lock",
  ])
}

test "a lock can have several holders and several waiters" {
  expect sample().holders_of("mmap_lock").keys() == [1, 2]
  expect sample().waiters_for("bus_lock").keys() == [2, 3]
}

test "a lock is unknown if it's wanted and has no recorded holder" {
  expect sample().unknown() == ["bus_lock"]
}

test "a lock with a similar name isn't taken for the one that's wanted" {
  held = each("Bus_lock", "&bus_lock", "bus_lock ffff0010", "bus")
  locks = locks_of(["wants bus_lock", "holds {held}"])
  expect locks.holders_of("bus_lock").is_empty() and locks.unknown() == ["bus_lock"]
}
