// Whether the processor has a fused multiply-add.
//
// Where it doesn't, `mul_add` is worked out in software, which is hundreds of times slower than a
// product and a sum. So the arithmetic's loops are built both ways, from the same text.

pub type Fusing = fused | unfused

// Builds the work once for each way, and runs one of the copies. Whatever the work passes its way
// to has to be inline, so that the choice isn't made again at each step.
pub inline fn Fusing.run(self, work: fn(Fusing)) {
  if self is :fused { work(:fused) } else { work(:unfused) }
}

// Returns a times b, plus c. Both ways give the same float, unless the product has to be rounded.
pub inline fn Fusing.mul_add(self, a: F64, b: F64, c: F64) -> F64 {
  if self is :fused { a.mul_add(b, c) } else { a * b + c }
}
