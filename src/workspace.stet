// Spare workspace is what lets the search use several cores.
import parallel
import ./limbs { Limb }

// A job that needs less workspace than this is too short to be worth handing to another core.
const min_parallel_size = 2000

pub type Side = left | right

// Runs a job on each side of `split`, which needs this many limbs of workspace. If there's enough
// for two, they get half each and run side by side. Otherwise they take turns with all of it.
pub inline fn on_both_sides<T: Plain>(
  edit items: [T],
  split: Size,
  edit work: [Limb],
  needed: Int,
  job: pure fn(Side, edit [T], edit [Limb]),
) {
  half = work.size / 2
  if min_parallel_size <= needed <= half {
    side_by_side(
      edit items[..split],
      edit items[split..],
      edit work[..half],
      edit work[half..],
      job,
    )
  } else {
    job(:left, edit items[..split], edit work)
    job(:right, edit items[split..], edit work)
  }
}

inline fn side_by_side<T: Plain>(
  edit left: [T],
  edit right: [T],
  edit left_work: [Limb],
  edit right_work: [Limb],
  job: pure fn(Side, edit [T], edit [Limb]),
) {
  _ = parallel.both_complete(
    () => job(:left, edit left, edit left_work),
    () => job(:right, edit right, edit right_work),
  )
}

test "the sides only share the workspace out if each gets what it needs" {
  (size, expected) = each((5999, 5999), (6000, 3000), (6001, 3000))
  var seen = [0; 3], work = List<Limb>.filled(size, 0)
  on_both_sides(edit seen, 1, edit work, 3000, (side, edit part, edit share) => {
    part.fill(if side is :left { share.size } else { -share.size })
  })

  expect seen[0] == expected and seen[1] == seen[2] and seen[2] <= -expected
}
