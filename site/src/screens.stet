// Which part of the page is showing.

pub table Screen | title: Str {
  bench          | "Bench"
  garden         | "Garden"
  ribbons        | "Ribbons"
  notebook       | "Notebook"
}

pub var current = Screen.bench

pub fn show(screen: Screen) { @current = screen }
