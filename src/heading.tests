import ./damaged

const usual = Settings { near: 10, all: false }
const other = Settings { near: 7, all: true }

test "a whole heading reads back, with LF or CR LF" (
  began: Settings,
  own: Settings,
  rest: List<u8>,
) {
  line = line_for(began).replace("\n", each("\n", "\r\n"))
  expect Heading.read(concat([line, rest]), own) == :whole(began, line.size)
}

test "a heading with one byte changed has the settings that it was written with" {
  line = line_for(usual)
  damaged.each_changed(line, changed => {
    expect Heading.read(changed, other) == :one_byte_wrong(usual, line.size)
  })
}

test "a heading that's cut short gets settings that finish it, and the run's own if they do" {
  (began, own) = (each(usual, other), each(usual, other))
  damaged.each_cut(line_for(began), cut => {
    :cut_short(named, size) = Heading.read(cut, own) else panic("it isn't read as cut short")
    expect size == cut.size and line_for(named).bytes.starts_with(cut)
    if line_for(own).bytes.starts_with(cut) { expect named == own }
  })
}

test "a heading that's both cut short and wrong isn't read" {
  wrong = line_for(usual).replace("%", "#")
  damaged.each_cut(wrong, cut => { expect cut.is_empty() or Heading.read(cut, usual) is none })
  expect Heading.read(wrong.replace("\n", "\r"), usual) is none
}

// This was written by the first build that saved hunts.
test "a heading in the first version of the format still reads, and is written as it was" {
  (line, began) = ("%wilson-hunt 1 --near 0 12f1a5e2ef88c3f5\n", Settings { near: 0, all: false })
  expect Heading.read(line, usual) == :whole(began, line.size) and line_for(began) == line
}
