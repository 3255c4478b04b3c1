import ./integers/processor { Fusing }
import ./range { Range }
import ./sieve { Prime }
import ./slow
import ./wilson { any_distance }

// Searches the primes from a position on as one block, in just the room that its shape asks for.
fn check_block(
  limit: Int,
  start: Size,
  leaf_primes: Size,
  levels: Size,
  expected: [(Prime, i128)],
  fusing: Fusing = :fused,
) {
  table = Sieve.new(limit)
  span = Span { ..table.span, start }
  height = square_tree.height_for(table.count(span), leaf_primes)
  form = Shape {
    ..Shape.new(Range.up_to(limit)),
    leaf_primes,
    height,
    has_trees: true,
    levels: min(levels, height),
  }

  var frames = room.frames(form)
  var tools = Tools.new(form, fusing)
  var found = Findings.new(form.block_primes())
  found.restart(start, any_distance)
  search(table, span, form, edit frames, edit tools, edit found)
  expect found.listings().map(listing => (listing.prime, listing.residue()))
    == expected.filter(((prime, _)) => start <= prime / 2 and prime <= limit)
}

test "every shape of tree up to 150 primes agrees with the slow factorials" {
  expected = slow.residues(3, 877)
  levels = each(0, 9)
  for (prime, _) in expected { check_block(prime, 0, 4, levels, expected) }
}

test "a block agrees with the slow factorials, wherever it starts" {
  expected = slow.residues(3, 877)
  for start in 0..=877 / 2 by 7 { check_block(877, start, 32, 9, expected) }
}

test "a tree that needs Toom-Cook agrees with the slow factorials, however many levels it keeps" {
  (expected, fusing) = (slow.residues(3, 8000), each(Fusing.all))
  for levels in 0..=6 {
    for start in [0, 2000] { check_block(8000, start, 16, levels, expected, fusing) }
  }
}

// 31,397 is followed by a gap of 72, which is more than a leaf of two primes has room for.
test "a leaf may have no room for the factors between its primes" {
  check_block(31_600, 31_300 / 2, 2, each(0, 1, 9), slow.residues(31_300, 31_600))
}

// The slow factorials would take minutes here, so these were multiplied out beforehand, in Python.
test "a block whose leaves are on both sides of what floats can hold" {
  set_time_limit(120s)
  expected: List<(Prime, i128)> = [
    (33_554_341, 749_317_054_770_108),
    (33_554_347, 708_927_317_959_697),
    (33_554_371, 823_746_050_757_889),
    (33_554_383, 553_578_533_014_849),
    (33_554_393, 43_364_925_762_160),
    (33_554_467, 628_139_454_467_664),
    (33_554_473, 662_191_820_394_589),
    (33_554_501, 258_666_581_479_348),
  ]

  check_block(33_554_501, 33_554_341 / 2, 2, 1, expected)
}
