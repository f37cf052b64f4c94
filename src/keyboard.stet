// A terminal sends Alt as an Esc before the key. The widgets read it so, unless the key is Esc too,
// or is a sequence that they don't know. Such an Esc would close a form, so it's taken out here.
import screen_io { ScreenIo }
import extra/tui

const escape: u8 = 0x1b

pub data WithoutStrayEscapes {}

pub WithoutStrayEscapes is ScreenIo {
  forward size, palette, is_full_screen, hold, release, draw, write, wait_for_resize, suspend

  fn read(self, max_bytes: Size) -> ScreenIo.read {
    loop {
      input = ScreenIo.read(max_bytes)
      :bytes(typed) = input else return input
      kept = without_stray_escapes(typed)
      if not kept.is_empty() { return :bytes(kept) }
    }
  }
}

// `typed` is what arrived together.
fn without_stray_escapes(typed: [u8]) -> List<u8> {
  var kept = List<u8>()
  for at, byte in typed {
    is_stray = if at + 1 == typed.size {
      typed.ends_with([escape, escape])
    } else {
      byte == escape and typed[at + 1] == escape and is_read_as_escape(typed[at..])
    }

    if not is_stray { kept.push(byte) }
  }

  kept
}

fn is_read_as_escape(typed: [u8]) -> Bool {
  var parser = tui.InputParser.new(typed.size)
  parser.push(typed)
  parser.flush()
  parser.next() is some(:key(:escape, :plain))
}
