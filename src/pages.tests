// The claims say which rows a page has. These tests are about their words and their order.
import ./shorthand { loaded, parsed }
import ./worlds { World, freeze_of }

fn expect_thread_pages_of_model(dump: dump.Dump) {
  pairs = worlds.all_waits(dump)
  freeze = freeze_of([dump])
  for id, thread in dump.threads {
    sheet = sheet_for(freeze, 0, :thread(id), Filter {})
    behind = pairs.count(((from, to)) => to == id and from != id)
    expect sheet.title == "Thread {id} worker, with {behind} waiting behind it"
    expect sheet.rows[0].label == "waits for"

    // The first section has the thread's own waits, so Enter never skips a step of the chain.
    var expected = List<(Page?, Text)>()
    for lock in thread.wants {
      holders = dump.threads.keys().filter(other => dump.threads[other].holds.has(lock))
      if holders.is_empty() { expected.push((:lock(lock), "no recorded holder of {lock}")) }
      for holder in holders { expected.push((:thread(holder), "holds {lock}")) }
    }

    if expected.is_empty() { expected.push((none, "")) }
    expect sheet.rows[..expected.size].map(row => (row.link, row.detail)) == expected
    expect sheet.rows[1..expected.size].all(row => row.label == "")
    expect sheet.rows[expected.size].label != ""
  }
}

test "a thread's page has its rank's count, and starts with its own holders" (world: World) {
  expect_thread_pages_of_model(worlds.dump_of(world))
}

test "so does each page of a crowd" { expect_thread_pages_of_model(worlds.crowd(each(1, 2, 3))) }

test "a waiter's row names a holder only if it's the one that's recorded" (world: World) {
  dump = worlds.dump_of(world)
  for row in sheet_for(freeze_of([dump]), 0, :threads, Filter { shows_idle: true }).rows {
    phrases = dump.threads[row.threads[0]].wants.map(lock => {
      match dump.threads.keys().filter(other => dump.threads[other].holds.has(lock)) {
        [] => "waits for an unknown holder of {lock}"
        [holder] => "waits for {holder} worker"
        holders => "waits for {holders.size} holders of {lock}"
      }
    })

    expect row.subject == "{row.threads[0]} worker"
    if not phrases.is_empty() { expect row.detail == phrases.join("; ") }
  }
}

test "a thread's page says where it was in each of four dumps" {
  freeze = loaded(["f", "f", "g", "f"].map(function => "thread 1; at {function}"))
  history = sheet_for(freeze, each(0, 1, 2, 3), :thread(1), Filter {}).rows.last_items(9)
  expect history.map(row => "{row.subject} {row.detail}") == [
    "moved ",
    "in dump 1 f",
    "in dump 2 f",
    "in dump 3 g",
    "  call 1 was f ",
    "  call 1 is now g ",
    "in dump 4 f",
    "  call 1 was g ",
    "  call 1 is now f ",
  ]
}

// Threads 9 and 8 are unsure of A, and 9 holds B.
fn unsure_beside(others: Str) -> Freeze {
  var dump = parsed("thread 9; holds B; thread 8; {others}")
  dump.threads[9].unsure = "A"
  dump.threads[8].unsure = "A"
  freeze_of([dump])
}

fn outline(freeze: Freeze, page: Page) -> List<(Text, Page?)> {
  sheet_for(freeze, 0, page, Filter {}).rows.map(row => (row.label, row.link))
}

test "a thread's page has an unsure lock after those that it holds" {
  expect outline(unsure_beside(""), :thread(9))
    == [("waits for", none), ("holds", :lock("B")), ("unsure", :lock("A")), ("group", :group([]))]
}

test "a lock's page ends with the threads that are unsure of it" {
  expect outline(unsure_beside("thread 1; wants A; thread 2; holds A"), :lock("A")) == [
    ("held by", :thread(2)),
    ("wanted by", :thread(1)),
    ("unsure", :thread(8)),
    ("", :thread(9)),
  ]
}

test "a lock that's only unsure has a page" {
  expect outline(unsure_beside(""), :lock("A"))
    == [("held by", none), ("unsure", :thread(8)), ("", :thread(9))]
}

test "a thread that's unsure of a lock isn't blamed for it, and isn't counted as waiting" {
  expect outline(unsure_beside("thread 1; wants A"), :causes) == [("1", :lock("A"))]
}
