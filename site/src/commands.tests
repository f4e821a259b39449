import widgets/shortcuts

fn request_for(key: KeyEvent) -> Request? {
  keys = try shortcuts.keys_of(key)
  commands.first_where(command => command.keys == keys)?.id
}

// Which signs and digits take Shift depends on the keyboard's country.
test "a sign or a digit does the same thing with Shift as without" {
  for byte in 33..127 {
    key = "{Char(u8(byte))}"
    if key.lower_ascii() == key.upper_ascii() {
      expect (key, request_for(KeyEvent { key, shift: true }))
        == (key, request_for(KeyEvent { key }))
    }
  }

  expect request_for(KeyEvent { key: "+" }) == some(:zoom(-1))
}
