// Decimals that are rounded from exact fractions, since a float would round some halves down, such
// as 0.145.

// The number `units / scale`, where the scale is 10 or a higher power of ten.
pub data Rounded { units: i128, scale: i128 }

// Rounds a fraction to two significant digits. A half goes up.
pub fn Rounded.to_two_digits(part: Int, whole: Int) -> Rounded {
  require 0 < part < whole

  var scale = i128(10)
  while part * scale / whole < 10 { scale *= 10 }
  units = (part * scale).div_round(whole, :half_up) else never
  if units == 100 { Rounded { units: 10, scale: scale / 10 } } else { Rounded { units, scale } }
}

pub fn Rounded.text(self) -> Text {
  decimals = (@units % @scale).text().pad_start(@scale.text().size - 1, '0')
  "{@units / @scale}.{decimals}"
}
