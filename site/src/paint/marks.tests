import ../rules/notation { place_name }

test "the letter below a frame and the number beside it are its name" {
  for spot in spots(level.frame) {
    (x, y) = plan.frame_middle(spot)
    below = lettering().filter(symbol => (symbol.x - x).abs() < 8.0 and symbol.y > y)
    beside = lettering().filter(symbol => (symbol.y - y).abs() < 8.0 and symbol.x < x)
    name = (below + beside).map(symbol => symbol.text).join("")
    expect "Frame {name}" == place_name(Address {}.with_spot(level.frame, spot), level.frame)
  }
}
