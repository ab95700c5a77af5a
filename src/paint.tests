// Returns which of red, green and blue are strong in the color's ink, on xterm's cube of 6 by 6
// by 6.
fn strong_parts(color: Color) -> [Bool; 3] {
  :numbered(number) = ink(color) else panic("inks are numbered")
  cell = Int(number) - 16
  [cell / 36 >= 3, cell / 6 % 6 >= 3, cell % 6 >= 3]
}

test strong_parts {
  :red    => [true, false, false]
  :blue   => [false, false, true]
  :yellow => [true, true, false]
}
