// What a list takes from the machine, which can be more than it asks for.
//
// The runtime keeps a long list in huge pages of 2M, and takes a whole one for the list's end if
// that fills half of it. These sizes were measured, and test/memory.py holds the runtime to them.

pub const long_list_bytes = 7 << 19

// The most of its last page that a long list leaves unused.
pub const unused_bytes = 1 << 20

// Returns the most that a list of this many bytes can take.
pub fn taken_by(bytes: Int) -> Int {
  claim result >= bytes

  if bytes < long_list_bytes { bytes } else { bytes + unused_bytes }
}

// Returns the most that lists of these sizes can take, if each item has this many bytes.
pub fn taken_by_lists(item_bytes: Size, sizes: [Size]) -> Int {
  sizes.sum(size => taken_by(item_bytes * size))
}

// Returns the most that this many cores take besides their own shares. Once short lists pass 32M in
// all, the runtime may put some in 8M of huge pages, and leave most of that unused. A core has
// under 4M of them.
pub fn unused_by_cores(core_count: Int, share_bytes: Int) -> Size {
  if core_count > 8 and share_bytes > (32 << 20) / core_count { 8 << 20 } else { 0 }
}
