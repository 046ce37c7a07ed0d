import ./worlds { World, locks_of }

fn hops_from(id: ThreadId, threads: [Text]) -> List<Text> {
  follow(locks_of(threads), [id]).hops.map(hop => {
    holder = if hop.holder is some(known) { "{known}" } else { "?" }
    "{hop.waiter} {hop.lock} {holder}"
  })
}

test "a chain ends as unknown at a lock with no holder" {
  expect hops_from(1, ["wants a", "holds a; wants b", "holds c"]) == ["1 a 2", "2 b ?"]
}

test "a chain goes around a loop once" {
  expect hops_from(1, ["wants a", "holds a; wants b", "holds b; wants a"]) == ["1 a 2", "2 b 3"]
  expect hops_from(2, ["wants a", "holds a; wants b", "holds b; wants a"]) == ["2 b 3", "3 a 2"]
}

test "every holder of a read lock is followed" {
  expect hops_from(1, ["wants a", "holds a; wants b", "holds a"]) == ["1 a 2", "1 a 3", "2 b ?"]
}

test "a chain of 300 threads is followed to its end" {
  hops = hops_from(1, List.filled_by(300, at => "holds lock{at + 1}; wants lock{at + 2}"))
  expect hops.size == 300 and hops.last() == "300 lock301 ?"
}

test "following agrees with the model" (world: World) {
  locks = Locks(worlds.dump_of(world))
  pairs = worlds.all_waits(locks.dump)
  ids = locks.dump.threads.keys()
  for id in ids {
    ahead = follow(locks, [id])
    expect ahead.threads == Set.of(ids.filter(other => other == id or pairs.has((id, other))))
    expect Set.of(ahead.hops.filter_map(hop => hop.holder))
      == Set.of(ids.filter(other => pairs.has((id, other))))
  }

  // Looking forward from the waiters has to give the count that looking back from the cause did.
  for finding in causes.rank_causes(locks) {
    waiters = ids.filter(id => not locks.dump.threads[id].wants.is_empty())
    expect waiters.count(id => follow(locks, [id]).reaches(finding.cause)) == finding.waiting
  }
}
