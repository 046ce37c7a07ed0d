import ./parse

const waiting = "thread 1 a\nat f+0x10\nat g\nholds x\nholds y\nwants z"

fn motion_in(dumps: [Str]) -> Motion {
  motion_of(dumps.map(text => Report("dump", parse.read_dump(text))), 1)
}

test "a thread that's the same in every dump stayed put, in whatever order its locks are listed" {
  expect motion_in([
    waiting,
    waiting,
    "thread 2\nthread 1 a\nwants z\nholds y\nholds x\nat f+0x10\nat g",
  ]) == :stayed
}

test "another function, offset or lock means that it moved" {
  (before, after) =
    each(("at g", "at h"), ("0x10", "0x14"), ("holds x", ""), ("wants z", "wants w"))
  expect motion_in([waiting, waiting.replace(before, after)]) == :moved
}

test "another name, or none, doesn't" {
  expect motion_in([waiting, waiting.replace("1 a", each("1 b", "1"))]) == :stayed
}

test "a thread that left and came back moved" {
  expect motion_in([waiting, "thread 1 a\nat h", waiting]) == :moved
}

test "a dump that doesn't show the thread leaves it unclear, unless the others differ" {
  blind = each("thread 2\nat f", "thread 1 a\nthread 2\nat f")
  expect motion_in([waiting, blind, waiting]) == :unclear
  expect motion_in([blind, blind]) == :unclear
  expect motion_in([blind, waiting, "thread 1 a\nat h"]) == :moved
}

test "a dump with no stacks is passed over, whatever locks it gives the thread" {
  stackless = each("thread 1 a", "thread 1 a\nholds w", "thread 2")
  expect motion_in([waiting, stackless, waiting]) == :stayed
  expect motion_in([waiting, stackless]) == :unclear
  expect motion_in([stackless, stackless]) == :unclear
  expect motion_in([stackless, waiting, "thread 1 a\nat h"]) == :moved
}

test "one dump can't show that a thread stayed put" { expect motion_in([waiting]) == :unclear }
