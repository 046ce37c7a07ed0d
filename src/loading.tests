// Compares generated logs with a slow model, which converts them to the program's own format as a
// person would: by finding each task line or heading, and reading on from there.
import random
import ./filter { Filter }
import ./freeze { Freeze }
import ./pages
import ./rows { Page }
import ./shorthand

type Entry =
  | task(Int, Text)  // the thread, and then its state
  | call_trace
  | call(Text)
  | heading(Int, Int)      // the count, and then the thread
  | lock(Int, Text, Text)  // the turn, the address, and how lockdep prints its class this time
  | show
  | dropped
  | noise
  | blank

const functions = ["f", "g", "__mutex_lock", "down_read"]
const states = ["D", "R", "S", "I", "SI"]
const spellings = ["A", "A/1", "A/12", "A#2", "A#54", "A#2/1", "A#41/12"]
const prefixes = ["", "<6>", "[ 1.5] ", "<4>[ 1.5][ T1] "]

fn spell(entry: Entry) -> Text {
  shorthand.expand(match entry {
    :task(id, state) => "T({id},{state})"
    :call_trace => "CT"
    :call(function) => "C({function})"
    :heading(count, id) => "H({count},{id})"
    :lock(turn, address, class) => "L({turn},{address},{class})"
    :show => "sysrq: Show State"
    :dropped => "DROP"
    :noise => "? down_read+0x1/0x2"
    :blank => ""
  })
}

// Lines at random would seldom make a wait, so this writes whole dumps and then damages them.
fn random_log(edit rng: random.Rng) -> List<Entry> {
  var log: List<Entry> = [:task(1, "D")]
  for _ in 0..=rng.below(3) {
    for id in 1..=4 {
      if rng.below(5) == 0 { continue }
      log.extend([:task(id, states[rng.below(5)]), :call_trace])
      for _ in 0..rng.below(3) { log.push(:call(functions[rng.below(4)])) }
    }

    for id in 1..=4 {
      count = rng.below(4)
      if rng.below(5) > 0 { log.push(:heading(count, id)) }
      for turn in 0..count {
        log.push(:lock(turn, "a{rng.below(4)}", spellings[rng.below(spellings.size)]))
      }
    }
  }

  for _ in 0..rng.below(20) {
    strays: List<Entry> = [:show, :dropped, :noise, :blank, log[rng.below(log.size)]]
    log.insert(rng.below(log.size + 1), strays[rng.below(strays.size)])
  }

  log
}

fn is_head(entry: Entry) -> Bool { entry is :task(_, _) | :heading(_, _) }

fn model_starts(log: [Entry]) -> List<Int> {
  var starts = List<Int>()
  for at, entry in log {
    if not is_head(entry) { continue }
    so_far = log[(starts.last() else at)..at]
    is_new = match entry {
      :heading(_, id) => so_far.any(earlier => earlier is :heading(_, other) and other == id)
      :task(id, _) => so_far.any(earlier => {
        (earlier is :task(other, _) and other == id) or earlier is :heading(_, _) | :show
      })
      else => false
    }

    if starts.is_empty() or is_new { starts.push(at) }
  }

  starts
}

// Returns the positions of the lines that the task line or heading at `head` uses.
fn model_under(log: [Entry], head: Int) -> List<Int> {
  var used = List<Int>()
  for at in head + 1..log.size {
    if is_head(log[at]) or log[at] == :dropped { break }
    if log[head] is :heading(count, _) {
      if log[at] is :lock(turn, _, _) and turn == used.size and turn < count { used.push(at) }
    } else if log[at] == :call_trace {
      if not used.is_empty() { break }
      used.push(at)
    } else if log[at] is :call(_) and not used.is_empty() {
      used.push(at)
    }
  }

  used
}

fn model_unread(log: [Entry]) -> List<(Int, Text)> {
  var used = Set<Int>(), unread = List<(Int, Text)>()
  for at, entry in log {
    if is_head(entry) {
      used.extend(model_under(log, at))
    } else if not used.has(at) and entry is not :show | :blank {
      unread.push((at + 1, spell(entry).trim()))
    }
  }

  unread
}

// Writes one dump in the program's own format. An unsure lock goes in a comment.
fn model_dump(log: [Entry]) -> Text {
  var threads = Map<Int, Text>()
  for head, entry in log {
    id = match entry {
      :task(number, _) | :heading(_, number) => number
      else => continue
    }

    edit text = threads.get_or_insert(id, "thread {id} t{id}\n")
    for at in model_under(log, head) {
      if log[at] is :call(function) { text.add("at {function}+0x10/0x40\n") }
      if log[at] is :lock(turn, address, _) and entry is :heading(count, _) {
        keyword = if turn < count - 1 {
          "holds"
        } else if text.contains("mutex_lock") or text.contains("down_read") {
          "wants"
        } else if text.contains("\nat ") {
          "holds"
        } else {
          "# {id} is unsure of"
        }

        text.add("{keyword} A@{address}\n")
      }
    }
  }

  threads.values().join("")
}

fn model_asleep(log: [Entry]) -> Set<Int> {
  Set.of(log.filter_map(entry => if entry is :task(id, "S" | "I") { id } else { none }))
}

// `file` is the dump in the program's own format.
fn model_idle(log: [Entry], file: Str) -> Set<Int> {
  var idle = model_asleep(log), id = 0
  for line in file.lines() {
    match line.split(' ').list() {
      ["thread", number, _] => id = number.to_int() else panic("the model wrote this number")
      ["wants" | "holds", lock] => if file.contains("wants {lock}\n") { _ = idle.swap_remove(id) }
      else => {}
    }
  }

  idle
}

// Returns each row of a list, as its count, its words and its mark. A row is dropped if it has
// threads and they're all in `dropped`.
fn listed(
  freeze: Freeze,
  at: Size,
  page: Page,
  filter: Filter,
  dropped: Set<Int> = Set(),
) -> List<Text> {
  pages.sheet_for(freeze, at, page, filter).rows
    .filter(row => row.threads.is_empty() or row.threads.any(id => not dropped.has(id)))
    .map(row => "{row.label} {row.subject} {row.detail} {freeze.mark(row.threads)}")
}

test "a log gives what its threads would in the program's own format" (seed: u64) {
  var rng = random.new(seed)
  log = random_log(edit rng)
  text = log.map(entry => prefixes[rng.below(4)] + spell(entry)).join(each("\n", "\r\n"))
  freeze = Freeze(reports_in("k.log", text))

  starts = model_starts(log)
  expect freeze.reports.map(report => report.name) == starts.map(at => "k.log:{at + 1}")

  parts =
    List.filled_by(starts.size, at => copy log[starts[at]..(starts.get(at + 1) else log.size)])
  files = parts.map(part => model_dump(part))
  own = Freeze(files.flat_map(file => reports_in("own.txt", file)))
  for at, report in freeze.reports {
    expect report.unread_lines().map(line => (line.number, line.text)) == model_unread(log)

    var threads = copy report.dump().threads, unsure = List<Text>(), asleep = Set<Int>()
    for id in threads.keys() {
      if threads[id].unsure.take() is some(lock) { unsure.push("# {id} is unsure of {lock}") }
      if replace(edit threads[id].is_asleep, false) { asleep.add(id) }
    }

    idle = model_idle(parts[at], files[at])
    expect asleep == model_asleep(parts[at]) and report.idle.size == idle.size
    expect threads == own.reports[at].dump().threads
    expect unsure == files[at].lines().filter(line => line.starts_with("#")).map(line => "{line}")
    for page in [Page.causes, Page.threads, Page.groups] {
      for function in ["", "f"] {
        filter = Filter { function }
        expect listed(freeze, at, page, Filter { function, shows_idle: true })
          == listed(own, at, page, filter)
        expect listed(freeze, at, page, filter)
          == listed(own, at, page, filter, if page == :causes { Set() } else { idle })
      }
    }
  }
}

test "no bytes make a log be refused" (before: List<u8>, inside: List<u8>, after: List<u8>) {
  start = each("", "task:", "1 lock held by ", "#0: a0 (", "f+0x1/0x2 ", "<6>[")
  log = concat([before, "\ntask:a state:D pid:7\nCall trace:\n", start, inside, "\n", after])
  expect reports_in("k.log", log).any(report => report.has_thread(7))
}
