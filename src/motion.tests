import ./shorthand { loaded }

const waiting = "thread 1 a; at f+0x10; at g; holds x; holds y; wants z"

fn motion_in(dumps: [Text]) -> Motion { motion_of(loaded(dumps).reports, 1) }

test "a thread that's the same in every dump stayed put, in whatever order its locks are listed" {
  expect motion_in([
    waiting,
    waiting,
    "thread 2; thread 1 a; wants z; holds y; holds x; at f+0x10; at g",
  ]) == :stayed
}

test "another function, offset or lock means that it moved" {
  (before, after) =
    each(("at g", "at h"), ("0x10", "0x14"), ("holds x", ""), ("wants z", "wants w"))
  expect motion_in([waiting, waiting.replace(before, after)]) == :moved
}

test "another name, or none, doesn't" {
  expect motion_in([waiting, waiting.replace("1 a", each("1 b", "1"))]) == :stayed
}

test "a thread that left and came back moved" {
  expect motion_in([waiting, "thread 1 a; at h", waiting]) == :moved
}

test "a dump that doesn't show the thread leaves it unclear, unless the others differ" {
  blind = each("thread 2; at f", "thread 1 a; thread 2; at f")
  expect motion_in([waiting, blind, waiting]) == :unclear
  expect motion_in([blind, blind]) == :unclear
  expect motion_in([blind, waiting, "thread 1 a; at h"]) == :moved
}

test "a dump with no stacks is passed over, whatever locks it gives the thread" {
  stackless = each("thread 1 a", "thread 1 a; holds w", "thread 2")
  expect motion_in([waiting, stackless, waiting]) == :stayed
  expect motion_in([waiting, stackless]) == :unclear
  expect motion_in([stackless, stackless]) == :unclear
  expect motion_in([stackless, waiting, "thread 1 a; at h"]) == :moved
}

test "one dump can't show that a thread stayed put" { expect motion_in([waiting]) == :unclear }
