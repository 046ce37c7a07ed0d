// Writes the tests' files, in either format, and loads them. A semicolon ends each line, as in
// `thread 1; at f; holds L`. These stand for one line of a log each:
//   T(7,S)     a task line for thread 7, whose name is t7 and whose state is S
//   T(7)       the same, with the state D
//   CT         `Call trace:`
//   C(f)       a call of f
//   H(2,7)     a heading for the 2 locks of thread 7
//   L(0,a0,A)  lock number 0, whose address is a0 and whose class is A
//   DROP       the console's notice that it dropped 3 messages
// These stand for several:
//   TASKS      the stacks of thread 7, which is waiting for a mutex, and of thread 9, which isn't
//   LOCKS      the same lock under a heading for each of them
//   W          what SysRq-w prints, which is TASKS alone
//   R          what SysRq-t prints, which is TASKS and LOCKS
import ./dump { Dump }
import ./freeze { Freeze }
import ./loading
import ./parse

// Loads the files as the program would. Each is named `dump`.
pub fn loaded(files: [Text]) -> Freeze {
  loaded_bytes(files.map(file => expand(file).into_bytes()))
}

// These files aren't in shorthand.
pub fn loaded_bytes(files: [List<u8>]) -> Freeze {
  Freeze(files.flat_map(file => loading.reports_in("dump", file)))
}

// Reads one dump in the program's own format.
pub fn parsed(file: Str) -> Dump { parse.read_dump(expand(file)) }

// Writes a dump from the lines of each thread. The threads are numbered from 1.
pub fn numbered_threads(threads: [Text]) -> Text {
  List.filled_by(threads.size, at => "thread {at + 1}; {threads[at]}").join("; ")
}

pub fn expand(file: Str) -> Text {
  file.split(';').map(line => expand_line(line.trim())).join("\n")
}

fn expand_line(line: Str) -> Text {
  match line {
    "CT" => return "Call trace:"
    "DROP" => return "** 3 printk messages dropped **"
    "TASKS" => return expand("T(7); CT; C(__mutex_lock); T(9); CT; C(i2c_xfer)")
    "LOCKS" => return expand("H(1,7); L(0,a0,A); H(1,9); L(0,a0,A)")
    "W" => return expand("sysrq: Show Blocked State; TASKS")
    "R" => return expand("sysrq: Show State; TASKS; LOCKS")
    else => {}
  }

  (letter, some(rest)) = line.cut('(') else return line
  match (letter, rest.trim_suffix(")").split(',').list()) {
    ("T", [id]) => expand_line("T({id},D)")
    ("T", [id, state]) => "task:t{id} state:{state} stack:0 pid:{id} ppid:2 flags:0x0"
    ("C", [function]) => " {function}+0x10/0x40"
    ("H", [count, id]) =>
      "{count} {if count == "1" { "lock" } else { "locks" }} held by t{id}/{id}:"
    ("L", [turn, address, class]) => " #{turn}: {address} ({class})\{+.+.}-\{3:3}, at: x+0x1/0x2"
    else => line
  }
}
