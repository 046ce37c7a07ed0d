import ./messages
import ./shorthand

fn read(log: Str) -> List<Logged> {
  dumps_of(sections.gather(messages.read_lines(shorthand.expand(log))).0)
}

// Returns the locks that thread 7 holds, wants and is unsure of.
fn locks_in(log: Str) -> (Text, Text, Text) {
  thread = read(log)[0].dump.threads[7]
  (thread.holds.keys().join(" "), thread.wants.keys().join(" "), thread.unsure else "")
}

const two_locks = "H(2,7); L(0,a0,A); L(1,b0,B)"

test "the last lock is wanted if any function in the stack takes a lock" {
  function = each("__mutex_lock", "__rt_mutex_slowlock", "down_read", "rwsem_down_write_slowpath")
  expect locks_in("T(7); CT; C(f); C({function}); C(g); {two_locks}") == ("A@a0", "B@b0", "")
}

test "the last lock is held under any other stack" {
  call = each("C(mutex_unlock)", "C(MUTEX_LOCK)", "C(down)", "f+0x1/0x2 [mutex_lock]")
  expect locks_in("T(7); CT; {call}; {two_locks}") == ("A@a0 B@b0", "", "")
}

test "the last lock is unsure if there's no stack" {
  before = each("", "T(7)", "T(7); CT", "T(9); CT; C(mutex_lock)")
  expect locks_in("{before}; {two_locks}") == ("A@a0", "", "B@b0")
}

test "a list that's cut short has only held locks" {
  before = each("", "T(7); CT; C(mutex_lock)")
  expect locks_in("{before}; H(3,7); L(0,a0,A); L(1,b0,B)") == ("A@a0 B@b0", "", "")
}

test "a lock that's listed earlier too is still held" {
  again = "H(2,7); L(0,a0,A); L(1,a0,A/1)"
  expect locks_in("T(7); CT; C(mutex_lock); {again}") == ("A@a0", "A@a0", "")
  expect locks_in(again) == ("A@a0", "", "A@a0")
}

test "a thread has its task line's name, or else its heading's" {
  threads = read("T(7); 1 lock held by other/7:; 1 lock held by late/9:")[0].dump.threads
  expect threads.map((id, thread) => "{id} {thread.name}") == ["7 t7", "9 late"]
}

// Returns the first line and the threads of each dump.
fn outline(log: Str) -> List<Text> {
  read(log).map(logged => "{logged.number}: {logged.dump.threads.keys()}")
}

test "a dump begins at the first task line after a lock heading or SysRq's line" {
  expect outline("T(1); H(1,2); T(3); T(4)") == ["1: [1, 2]", "3: [3, 4]"]
  expect outline("T(1); sysrq: Show State; T(3); T(4)") == ["1: [1]", "3: [3, 4]"]
}

test "a dump begins where a thread has a second task line or a second heading" {
  expect outline("T(1); T(2); T(1); T(2)") == ["1: [1, 2]", "3: [1, 2]"]
  expect outline("T(1); H(1,1); H(1,2); H(1,1); H(1,2)") == ["1: [1, 2]", "4: [1, 2]"]
}

test "SysRq's line doesn't part locks from their tasks, or make an empty dump" {
  show = "sysrq: Show Locks Held"
  expect outline("{show}; {show}; T(1); {show}; H(1,2); {show}") == ["3: [1, 2]"]
}

test "a dump's locks aren't judged by an earlier dump's stack" {
  dumps = read("T(7); CT; C(f); {two_locks}; {two_locks}")
  expect dumps.map(logged => logged.dump.threads[7].unsure) == [none, "B@b0"]
}

fn asleep_in_each_dump(log: Str) -> List<List<ThreadId>> {
  read(log)
    .map(logged => logged.dump.threads.keys().filter(id => logged.dump.threads[id].is_asleep))
}

test "a thread is asleep by its own task line, whatever locks it has" {
  expect asleep_in_each_dump("T(1,S); T(2,D); T(3,I); H(1,8); H(1,1); L(0,a0,A); H(1,2)")
    == [[1, 3]]
}

test "a thread isn't asleep by another dump's task line" {
  expect asleep_in_each_dump("T(1,S); T(1,D); T(1,I); H(1,1); H(1,1)") == [[1], [], [1], []]
}
