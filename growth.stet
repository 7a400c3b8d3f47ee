// How the largest lists grow.
//
// A list that grows is copied, and the allocator tends to hold on to the block that it leaves.
// Capacity that's never written takes no memory, so growing fourfold is both quicker and smaller.

// Past this many items a list only doubles, so that it never asks for far more than a machine has.
const largest_jump = 1 << 24

// The capacity to ask for when a list needs this size.
pub inline fn capacity_for(size: Size) -> Int {
  if size > largest_jump { size } else { 1 << max(size - 1, 0).bit_width().round_up(2) }
}
