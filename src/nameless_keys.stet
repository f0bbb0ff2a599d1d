// The screen's library drops a key that it has no name for, such as the middle of the keypad. That
// key still has to withdraw a question, so this follows it with one that has a name and no job.
import screen_io { ScreenIo }
import extra/tui

const ctrl_space: u8 = 0

pub data EveryKey {}

pub EveryKey is ScreenIo {
  forward size, palette, is_full_screen, hold, release, draw, write, wait_for_resize, suspend

  fn read(self, max_bytes: Size) -> ScreenIo.read {
    // Half leaves room for what's added.
    match ScreenIo.read(max_bytes.ceil_div(2)) {
      :bytes(typed) => :bytes(mark_nameless_keys(typed))
      other => other
    }
  }
}

fn mark_nameless_keys(typed: [u8]) -> List<u8> {
  var parser = tui.InputParser.new(typed.size), marked = List<u8>()
  for byte in typed {
    marked.push(byte)
    parser.push([byte])
    var is_nameless = false
    while parser.next() is some(event) { is_nameless = event is :unknown(_) }

    // If the parser is waiting, this byte began the next key, which mustn't be split.
    if is_nameless and not parser.is_waiting() { marked.push(ctrl_space) }
  }

  marked
}

expect mark_nameless_keys("r\x1b[Er") == "r\x1b[E\x00r".bytes

test "keys that have names are left as they are, even if a read ends inside one" {
  typed = each("dé\x1b[A\x1bOB\x1br", "\x1b", "d\x1b[", "\x1b[200~\x1b[E\x1b[201~")
  expect mark_nameless_keys(typed) == typed.bytes
}
