import ./parse

fn sample() -> Locks {
  Locks(parse.read_dump("""
    thread 1
      holds mmap_lock
      holds idle_lock
    thread 2
      holds mmap_lock
      wants bus_lock
    thread 3
      wants mmap_lock
      wants bus_lock
    """))
}

test "a lock can have several holders and several waiters" {
  expect sample().holders_of("mmap_lock").keys() == [1, 2]
  expect sample().waiters_for("bus_lock").keys() == [2, 3]
}

test "a lock is unknown if it's wanted and has no recorded holder" {
  expect sample().unknown() == ["bus_lock"]
}

test "a lock with a similar name isn't taken for the one that's wanted" {
  held = each("Bus_lock", "&bus_lock", "bus_lock ffff0010", "bus")
  locks = Locks(parse.read_dump("thread 1\nwants bus_lock\nthread 2\nholds {held}"))
  expect locks.holders_of("bus_lock").is_empty() and locks.unknown() == ["bus_lock"]
}
