// Helpers for the tests that type keys and read the screen.
import extra/term_ui as ui
import ./app { App }
import ./view

// What a terminal sends for these keys.
pub const enter = "\r"
pub const escape = "\x1b"
pub const up = "\x1b[A"
pub const down = "\x1b[B"
pub const right = "\x1b[C"
pub const left = "\x1b[D"
pub const home = "\x1b[H"
pub const end = "\x1b[F"
pub const page_up = "\x1b[5~"
pub const page_down = "\x1b[6~"

// Makes each run of spaces a single one, so that a test needn't know the widths of the columns.
pub fn squeezed(screen: Str) -> Text {
  screen.lines().map(line => line.words().list().join(" ")).join("\n")
}

pub fn without_scroll_bars(screen: Str) -> Text { squeezed(screen.replace("┃", "")) }

// Runs the view with no terminal.
pub type Driver { pub readonly app: App, pub readonly session: ui.Session }

pub fn Driver.new(take app: App, columns: Int = 80, rows: Int = 24) -> Driver {
  Driver { app, session: ui.Session.new((columns, rows), view.theme) }
}

// Types the keys in one burst, and returns the screen, squeezed.
pub fn Driver.press(edit self, keys: Str) -> Text {
  @session.send_keys(keys)
  frame = @session.render((edit provider) => with ui.View = edit provider { view.show(edit @app) })
  squeezed(frame.text())
}

// Draws the screen, and again after each group of keys. Returns the last one.
pub fn Driver.press_each(edit self, groups: [Str]) -> Text {
  var screen = @press("")
  for keys in groups { screen = @press(keys) }
  screen
}
