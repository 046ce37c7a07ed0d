import ./worlds { World, locks_of }

fn causes_of(threads: [Text]) -> List<(Cause, Size)> {
  rank_causes(locks_of(threads)).map(finding => (finding.cause, finding.waiting))
}

test "the end of a chain is blamed, and not the threads along it" {
  expect causes_of(["wants a", "holds a; wants b", "holds b", "holds unwanted"])
    == [(:holder(3), 2)]
}

test "a chain that reaches a lock with no holder blames no thread" {
  expect causes_of(["wants a", "holds a; wants b", "holds c"]) == [(:unknown("b"), 2)]
}

test "a deadlock is reported once, without the threads that only lead into it" {
  expect causes_of(["wants a", "holds a; wants b", "holds b; wants a"]) == [(:deadlock([2, 3]), 3)]
}

test "loops that share a thread are both reported" {
  expect causes_of(["holds a; wants b", "holds b; wants a", "holds b; wants a"])
    == [(:deadlock([1, 2]), 3), (:deadlock([3, 1]), 3)]
}

test "the cause that holds up the most comes first, and a deadlock wins a tie" {
  expect causes_of(["holds a", "wants a", "wants b", "wants b", "holds c; wants c"])
    == [(:unknown("b"), 2), (:deadlock([5]), 1), (:holder(1), 1)]
}

test "a thread wins a tie with an unknown lock" {
  expect causes_of(["wants a", "wants b", "holds b"]) == [(:holder(3), 1), (:unknown("a"), 1)]
}

test "a dump in which nobody waits has no cause" { expect causes_of(["holds a", ""]).is_empty() }

fn expect_counts_of_model(dump: Dump) {
  pairs = worlds.all_waits(dump)
  findings = rank_causes(Locks(dump))
  var explained = Set<ThreadId>()
  for finding in findings {
    held_up = worlds.held_up_by(dump, pairs, finding.cause)
    expect finding.waiting == held_up.size and finding.waiting > 0
    explained.extend(held_up)
  }

  expect dump.threads.all((id, thread) => thread.wants.is_empty() or explained.has(id))
  expect Set.of(findings.map(finding => finding.cause)).size == findings.size
}

test "every thread that waits is counted under the causes at which its waits end" (world: World) {
  expect_counts_of_model(worlds.dump_of(world))
}

test "so is every thread of a crowd" {
  dump = worlds.crowd(each(1, 2, 3))
  expect rank_causes(Locks(dump)).size > 30
  expect_counts_of_model(dump)
}

test "a cause counts hundreds of threads along one chain" {
  tail = List.filled_by(300, at => "wants lock{at}; holds lock{at + 1}")
  (head, cause, waiting) = each(
    ("holds lock0", Cause.holder(1), 300),
    ("", Cause.unknown("lock0"), 300),
    ("holds lock0; wants lock0", Cause.deadlock([1]), 301),
  )
  threads: List<Text> = [head]
  expect causes_of(threads + tail) == [(cause, waiting)]
}
