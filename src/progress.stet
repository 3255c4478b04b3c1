// How many of the range's primes are done.
import io

pub type Progress { is_shown: Bool, done: Size, total: Size } where done <= total

pub fn Progress.start(is_shown: Bool, done: Size, total: Size) -> Progress {
  progress = Progress { is_shown, done, total }
  progress.show()
  progress
}

// Counts the primes of a piece that's finished.
pub fn Progress.add(edit self, count: Size) {
  @done += count
  @show()
}

fn Progress.show(self) {
  if @is_shown {
    io.print_error("Done {@done.with_commas()} of {@total.with_noun("prime", "primes")}.")
  }
}
