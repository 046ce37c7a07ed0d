import ./dump { Dump }
import ./worlds { World, locks_of }

test "the thread at the head of a chain outranks one with more direct waiters" {
  locks = locks_of(["wants b", "wants b", "holds b; wants a", "holds a", "holds unwanted"])
  expect rank_threads(locks).map(rank => (rank.id, rank.waiting))
    == [(4, 3), (3, 2), (1, 0), (2, 0), (5, 0)]
}

fn expect_ranking_of_model(dump: Dump) {
  pairs = worlds.all_waits(dump)
  expected =
    dump.threads.map((id, _) => (-pairs.count(((from, to)) => to == id and from != id), id))
  expect rank_threads(Locks(dump)).map(rank => (-rank.waiting, rank.id)) == expected.sorted()
}

test "the ranking agrees with the model" (world: World) {
  expect_ranking_of_model(worlds.dump_of(world))
}

test "so does the ranking of a crowd" { expect_ranking_of_model(worlds.crowd(each(1, 2, 3))) }
