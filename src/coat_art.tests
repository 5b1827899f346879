// From 0 for black to 50 for white, for a color in the terminal's cube of 6 by 6 by 6.
fn brightness(color: Color) -> Int {
  :numbered(number) = color else panic("the color depends on the terminal's theme")
  expect 16 <= number < 16 + 6 * 6 * 6
  place = Int(number) - 16
  3 * (place / 36) + 6 * (place / 6 % 6) + place % 6
}

fn style_of_number(coat: Coat, look: Look) -> Style {
  var frame = Frame.new((10, 3))
  draw_coat(edit frame, 0, 0, coat, look)
  runs = frame.runs()[0]
  runs.first_where(run => run.text == "{coat}")?.style else panic("the number isn't drawn")
}

test "a coat's number stands out from its cloth" {
  style = style_of_number(each(1..=9), each(Look.all))
  expect (brightness(style.background) - brightness(style.color)).abs() >= 20
}

test "two coats have the same color only if they're the same size" {
  first = each(1..=9)
  second = each(1..=9)
  hung = style_of_number(first, each(Look.all))
  pictured = style_of_number(second, :small)
  expect (hung.background == pictured.background) == (first == second)
}
