// Which part of the page is showing.

pub table Screen | title: Str {
  bench          | "Bench"
  garden         | "Garden"
  ribbons        | "Ribbons"
  notebook       | "Notebook"
  stud_book      | "Stud book"
}

pub var current = Screen.bench

// On a phone, the button that changes the screen may be far down the page.
pub fn show(screen: Screen) {
  @current = screen
  Window.scroll_into_view("screens")
}
