import ./samples { Pattern, room, sample, value }

// This gives `multiply` just the workspace that it asks for.
fn check_product(a: [Limb], b: [Limb]) {
  var product = room(a.size + b.size), work = room(work_needed(a.size + b.size))
  multiply(edit product, a, b, edit work)
  expect value(product) == value(a).mul(value(b))
}

test "zero times anything is zero" { check_product([], sample(each(0, 1, 300), :random)) }

test "sizes on both sides of each crossover" {
  (a, b) = each((121, 1), (121, 120), (121, 121), (122, 241), (241, 121), (243, 243), (500, 130))
  pattern = each(Pattern.all)
  check_product(sample(a, pattern), sample(b, pattern, seed: 2))
}

test "sizes on both sides of Toom-Cook's crossover" {
  third = min_toom_size / 3
  (a, b) = each((2 * third - 1, third + 1), (2 * third + 1, third + 2), (900, 900), (2500, 1000))
  pattern = each(Pattern.random, :all_ones)
  check_product(sample(a, pattern), sample(b, pattern, seed: 2))
}

test "Toom-Cook inside Toom-Cook" { check_product(sample(7500, :random), sample(6500, :runs)) }

type Length = Int where 0 <= it <= 400

test "any two numbers" (a: Length, b: Length, a_pattern: Pattern, b_pattern: Pattern, seed: u32) {
  check_product(sample(a, a_pattern, seed), sample(b, b_pattern, Int(seed) + 1))
}
