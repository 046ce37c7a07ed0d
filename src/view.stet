// What the screen shows, and what each key does.
import extra/term_ui as ui
import ./dump { Dump }

// This runs again after every key, so change the state only inside a handler.
pub fn show(dump: Dump) {
  ui.panel("Threads", () => ui.scroll_list("threads", dump.threads.size, at => {
    ui.label("{dump.threads.key_at(at)} {dump.threads.value_at(at).name}")
  }))

  if ui.is_pressed(:char('q'), help: "quit") { ui.quit() }
  ui.key_help()
}
