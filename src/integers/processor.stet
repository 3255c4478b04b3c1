// Whether the processor has a fused multiply-add.
//
// Where it doesn't, `mul_add` is worked out in software, which is hundreds of times slower than a
// product and a sum. So the arithmetic's loops are built both ways, from the same text.
import unix { Process }

pub type Fusing = fused | unfused

// On x86-64, the instruction is only used along with AVX2, whose vectors are longer than 16 bytes.
// Every arm64 processor has it. `Chip.has_mul_add` won't do, since it's true even without AVX2.
pub fn detect() -> Fusing {
  has_avx2 = Chip.vector_width() is not :bytes16
  if has_avx2 or Process.uname(:machine) is :ok("aarch64" | "arm64") { :fused } else { :unfused }
}

// Builds the work once for each way, and runs one of the copies. Whatever the work passes its way
// to has to be inline, so that the choice isn't made again at each step.
pub inline fn Fusing.run(self, work: fn(Fusing)) {
  if self is :fused { work(:fused) } else { work(:unfused) }
}

// Returns a times b, plus c. Both ways give the same float, unless the product has to be rounded.
pub inline fn Fusing.mul_add(self, a: F64, b: F64, c: F64) -> F64 {
  if self is :fused { a.mul_add(b, c) } else { a * b + c }
}
