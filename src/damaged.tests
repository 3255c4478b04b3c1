// The ways in which a line of a saved hunt can be damaged.

// Calls `check` with each way to cut the text short.
pub fn each_cut(text: Str, check: fn([u8])) {
  for size in 0..text.size { check(text.bytes[..size]) }
}

// Calls `check` with each way to change one of the text's bytes.
pub fn each_changed(text: Str, check: fn([u8])) {
  for at, original in text.bytes {
    var changed = copy text.bytes
    for byte in 0..256 {
      changed[at] = u8(byte)
      if byte != original { check(changed) }
    }
  }
}
