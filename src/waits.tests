import ./worlds { World, locks_of }

test "those who wait through another thread are behind the holder too" {
  locks = locks_of(["holds a", "wants a; holds b", "wants b", "wants c"])
  expect behind_thread(locks, 1) == Set.of([2, 3]) and behind_thread(locks, 3).is_empty()
}

test "a thread that waits by two routes counts once" {
  locks = locks_of(["holds a", "wants a; holds b", "wants a; holds b", "wants b"])
  expect behind_thread(locks, 1) == Set.of([2, 3, 4])
}

test "a loop is found from each thread on it, and from no other" {
  locks = locks_of(["holds a; wants b", "holds b; wants c", "holds c; wants a", "wants a"])
  expect loop_from(locks, 1) == [1, 2, 3] and loop_from(locks, 3) == [3, 1, 2]
  expect loop_from(locks, 4) is none
}

test "a thread that wants its own lock is a loop of one, and isn't behind itself" {
  locks = locks_of(["holds a; wants a"])
  expect loop_from(locks, 1) == [1] and behind_thread(locks, 1).is_empty()
}

test "a loop that only an unrecorded holder would close isn't one" {
  expect loop_from(locks_of(["holds a; wants b", "wants a"]), each(1, 2)) is none
}

test "the search agrees with the model" (world: World) {
  locks = Locks(worlds.dump_of(world))
  pairs = worlds.all_waits(locks.dump)
  ids = locks.dump.threads.keys()
  for id in ids {
    expect behind_thread(locks, id)
      == Set.of(ids.filter(other => other != id and pairs.has((other, id))))
    expect (loop_from(locks, id) is not none) == pairs.has((id, id))
  }
}
