// Helpers for the tests that type keys and read the screen.

// What a terminal sends for these keys.
pub const enter = "\r"
pub const escape = "\x1b"
pub const down = "\x1b[B"
pub const right = "\x1b[C"

// Makes each run of spaces a single one, so that a test needn't know the widths of the columns.
pub fn squeezed(screen: Str) -> Text {
  screen.lines().map(line => line.words().list().join(" ")).join("\n")
}
