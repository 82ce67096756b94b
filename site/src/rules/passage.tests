fn cut(start: Size, end: Size) -> Text { Span { start, end }.cut_from("café 🏠!") }

test cut {
  1, 3   => "af"
  3, 10  => "é 🏠"
  4, 9   => "é "
  7, 9   => ""
  10, 99 => "!"
  50, 99 => ""
}
