import big { Integer }
import random
import ./samples { junk, value_of }

// Fills a product of this size with terms, in just the room that it asks for.
fn check_full_product(size: Size, term_at: fn(Int) -> Term) {
  for fusing in Fusing.all {
    var product = Product.new(size)
    var work = Workspace.new(size, fusing)
    var expected = Integer.from_int(1)
    var count = 0
    while product.has_room(size) {
      term = term_at(count)
      product.add(term)
      expected = expected.mul_int(term)
      count += 1
    }

    expect product.count < workspace.max_word_count(size)
    var out = junk(size)
    product.finish(edit out, edit work)
    expect value_of(out) == expected

    product.finish(edit out, edit work)
    expect trimmed(out) == [1.0]
  }
}

test "terms of each width, in products of many sizes" {
  var rng = random.new(1)
  bits = each(2, 13, 24, 31, 32, 47, 56, term_bits)
  check_full_product(each(1, 6, 7, 25, 64, 300), _ => 1 + rng.below((1 << bits) - 1))
}

test "long and short words that fall in different lanes" {
  long_lane = each(0, 1)
  check_full_product(each(40, 2500), i => if i % 2 == long_lane { (1 << term_bits) - 1 } else { 2 })
}

test "lanes that are long enough for Toom-Cook" { check_full_product(2500, i => 5_000_001 + 2 * i) }

test "any terms" (terms: List<Term>, fusing: Fusing) {
  size = limbs.room_for(term_bits * terms.size)
  var product = Product.new(size)
  var work = Workspace.new(size, fusing)
  var expected = Integer.from_int(1)
  for term in terms {
    product.add(term)
    expected = expected.mul_int(term)
  }

  var out = junk(size)
  product.finish(edit out, edit work)
  expect value_of(out) == expected
}
