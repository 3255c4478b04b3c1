// An amount of memory as the user writes it, such as 64M.
import settings

pub data MemorySize { bytes: Int }

MemorySize is Shown {
  fn text(self) -> Text {
    for (unit, bytes) in [("G", 1 << 30), ("M", 1 << 20), ("K", 1 << 10)] {
      if @bytes > 0 and @bytes % bytes == 0 { return "{@bytes / bytes}{unit}" }
    }

    "{@bytes}"
  }
}

pub MemorySize is FromText {
  misfit = "must be a size, such as 500K, 64M or 2G"

  fn read(text: Str) -> MemorySize? {
    MemorySize { bytes: try settings.SizeBase.binary.parse_size(text) }
  }
}

// Rounds up to a size that's short to write.
pub fn MemorySize.at_least(bytes: Int) -> MemorySize {
  claim result.bytes >= bytes

  MemorySize { bytes: bytes.round_up(if bytes < 10 << 20 { 1 << 10 } else { 1 << 20 }) }
}

expect "{MemorySize.at_least(4097)} {MemorySize.at_least((10 << 20) + 1)}" == "5K 11M"

test "a size reads back as it's shown" (count: u16, shift: u8) {
  size = MemorySize { bytes: Int(count) << (shift % 40) }
  expect MemorySize.read("{size}") == size
}
