// Which screen is showing.

pub table Screen | label: Str {
  sorting        | "Sort"
  rules          | "Your rules"
  card           | "Kitchen card"
  caretaker      | "Caretaker"
}

pub var screen = Screen.sorting

pub fn show(next: Screen) {
  @screen = next
  Window.scroll_into_view("masthead")
}
