import ./samples { Pattern, junk, junk_rows, number, value_of }

// This gives `multiply` just the workspace that it asks for.
fn check_product(a: [Limb], b: [Limb]) {
  for fusing in Fusing.all {
    var product = junk(a.size + b.size), work = junk_rows(work_needed(max(a.size, b.size)))
    multiply(edit product, a, b, edit work, fusing)
    expect value_of(product) == value_of(a).mul(value_of(b))
  }
}

test "zero times anything is zero" { check_product([], number(each(0, 1, 300), :random)) }

test "short operands, on both sides of each block's edge" {
  long = each(1, 2, 15, 16, 17, 31, 32, 33, 65)
  pattern = each(Pattern.all)
  for short in 1..=min(long, 34) {
    check_product(number(long, pattern), number(short, pattern, seed: 2))
  }
}

test "sizes on both sides of each crossover" {
  (a, b) = each((120, 120), (500, 120), (121, 121), (122, 241), (500, 130), (920, 920), (921, 921))
  pattern = each(Pattern.all)
  check_product(number(a, pattern), number(b, pattern, seed: 2))
}

test "Toom-Cook three levels deep" { check_product(number(7500, :random), number(7400, :runs)) }

test "zeros at the top are ignored" {
  check_product(number(130, :random) + [0.0], number(each(5, 125), :random) + [0.0, 0.0])
}

type Length = Int where 0 <= it <= 400

test "any two numbers" (a: Length, b: Length, a_pattern: Pattern, b_pattern: Pattern, seed: u32) {
  check_product(number(a, a_pattern, seed), number(b, b_pattern, Int(seed) + 1))
}
