import ./parse

fn members(text: Str) -> List<List<ThreadId>> {
  group_by_stack(parse.read_dump(text)).map((_, ids) => ids.keys())
}

test "offsets, names and locks don't split a group" {
  expect members("thread 1 a\nat f+0x10\nholds x\nthread 2 b\nat f+0x24\nwants y") == [[1, 2]]
}

test "the order and the depth of the calls do" {
  expect members("thread 1\nat f\nat g\nthread 2\nat g\nat f\nthread 3\nat f") == [[1], [2], [3]]
}

test "threads with no recorded stack have a group too" {
  expect members("thread 1\nthread 2\nat f\nthread 3") == [[1, 3], [2]]
}
