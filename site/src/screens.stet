// Which of the page's screens is open.
import ./moving

pub table Screen | title: Str {
  outline        | "Write the key"
  species        | "Species"
  traits         | "Traits"
  walk           | "Try it"
  print          | "Print"
}

pub var current = Screen.outline

pub fn show(chosen: Screen) {
  moving.cancel()
  @current = chosen
}
