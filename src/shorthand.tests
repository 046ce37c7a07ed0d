// Writes logs for tests. A semicolon ends each line, and these stand for one line each:
//   T(7,S)     a task line for thread 7, whose name is t7 and whose state is S
//   T(7)       the same, with the state D
//   CT         `Call trace:`
//   C(f)       a call of f
//   H(2,7)     a heading for the 2 locks of thread 7
//   L(0,a0,A)  lock number 0, whose address is a0 and whose class is A
//   DROP       the console's notice that it dropped 3 messages
// These stand for several:
//   TASKS      the stacks of thread 7, which is waiting for a mutex, and of thread 9, which isn't
//   LOCKS      the same lock under a heading for each of them
//   W          what SysRq-w prints, which is TASKS alone
//   R          what SysRq-t prints, which is TASKS and LOCKS

pub fn expand(log: Str) -> Text {
  log.split(';').map(line => expand_line(line.trim())).join("\n")
}

fn expand_line(line: Str) -> Text {
  match line {
    "CT" => return "Call trace:"
    "DROP" => return "** 3 printk messages dropped **"
    "TASKS" => return expand("T(7); CT; C(__mutex_lock); T(9); CT; C(i2c_xfer)")
    "LOCKS" => return expand("H(1,7); L(0,a0,A); H(1,9); L(0,a0,A)")
    "W" => return expand("sysrq: Show Blocked State; TASKS")
    "R" => return expand("sysrq: Show State; TASKS; LOCKS")
    else => {}
  }

  (letter, some(rest)) = line.cut('(') else return line
  match (letter, rest.trim_suffix(")").split(',').list()) {
    ("T", [id]) => expand_line("T({id},D)")
    ("T", [id, state]) => "task:t{id} state:{state} stack:0 pid:{id} ppid:2 flags:0x0"
    ("C", [function]) => " {function}+0x10/0x40"
    ("H", [count, id]) =>
      "{count} {if count == "1" { "lock" } else { "locks" }} held by t{id}/{id}:"
    ("L", [turn, address, class]) => " #{turn}: {address} ({class})\{+.+.}-\{3:3}, at: x+0x1/0x2"
    else => line
  }
}
