// Generated keys on generated dumps, whose waits are compared with the slow model's.
import ../pages
import ../worlds { World }
import ./screen { Program, down, end, escape }

table Press     | keys: Str {
  open          | "\r"
  back          | escape
  next_row      | down
  last_row      | end
  causes        | "1"
  threads       | "2"
  groups        | "3"
  filter        | "/"
  letter        | "a"
  motion        | "m"
  idle          | "i"
  next_dump     | "]"
  previous_dump | "["
}

type Presses = List<Press> where it.size <= 40

test "no keys lead to a panic, a selection off the page, a changed count or a false deadlock" (
  first: World,
  second: World,
  presses: Presses,
) {
  dumps = [worlds.dump_of(first), worlds.dump_of(second)]
  var program = Program(worlds.freeze_of(dumps), 60, 20)
  for press in presses {
    program.press(press.keys)
    _ = program.draw()
    app = program.app
    expect app.selected < max(app.sheet.rows.size, 1)

    previewed = if app.depth() == 0 { app.link() } else { none }
    expect app.preview?.rows
      == previewed.map(page => pages.sheet_for(app.freeze, app.dump_at, page, app.filter).rows)

    pairs = worlds.all_waits(dumps[app.dump_at])
    for row in app.sheet.rows {
      if row.tone == :deadlock { expect row.threads.all(id => pairs.has((id, id))) }
      if app.page == :threads and row.link is some(:thread(id)) {
        expect row.label == "{pairs.count(((from, to)) => to == id and from != id)}"
      }
    }
  }
}
