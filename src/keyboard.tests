test "Esc by itself, a key with Alt and a sequence are all passed on" {
  typed = each("\x1b", "ab\x1b", "\x1bb", "\x1b[A\x1b[B", "\x1b\x1b[A", "\x1b\x1bOA")
  expect without_stray_escapes(typed) == typed.bytes
}

test "a stray Esc is taken out, and never frees the next key from its Alt" {
  (typed, kept) = each(
    ("\x1b\x1b", ""),
    ("ab\x1b\x1b\x1b\x1b", "ab"),
    ("\x1b\x1bOZ", "\x1bOZ"),
    ("\x1b\x1by", "\x1by"),
    ("\x1b\x1b\x1by", "\x1by"),
    ("\x1b\x1b\x1b[", "\x1b["),
    ("\x1b\x1b\x1b[3~", "\x1b\x1b[3~"),
  )
  expect without_stray_escapes(typed) == kept.bytes
}

test "nothing but Esc is ever taken out" (keys: List<(Bool, u8)>) {
  typed = keys.map(((is_escape, byte)) => if is_escape { escape } else { byte })
  expect without_stray_escapes(typed).filter(byte => byte != escape)
    == typed.filter(byte => byte != escape)
}
