import ./worlds { World, locks_of }

test "the thread at the head of a chain outranks one with more direct waiters" {
  locks = locks_of(["wants b", "wants b", "holds b, wants a", "holds a", "holds unwanted"])
  expect rank_threads(locks).map(rank => (rank.id, rank.waiting))
    == [(4, 3), (3, 2), (1, 0), (2, 0), (5, 0)]
}

test "the ranking agrees with the model" (world: World) {
  dump = worlds.dump_of(world)
  pairs = worlds.all_waits(dump)
  expected =
    dump.threads.map((id, _) => (-pairs.count(((from, to)) => to == id and from != id), id))
  expect rank_threads(Locks(dump)).map(rank => (-rank.waiting, rank.id)) == expected.sorted()
}
