// How the largest lists grow, and how they shrink again after a load.
//
// A list that grows is copied, and the allocator tends to hold on to the block that it leaves.
// Capacity that's never written takes no memory, so growing fourfold is both quicker and smaller.

// Past this many items a list only doubles, so that it never asks for far more than a machine has.
const largest_jump = 1 << 24

// The capacity to ask for when a list needs this size.
pub inline fn capacity_for(size: Size) -> Int {
  if size > largest_jump { size } else { 1 << max(size - 1, 0).bit_width().round_up(2) }
}

// Room for this many items is always kept, so that small loads don't allocate it again and again.
const spare_items = 4096

// Whether to free the room of the items that were dropped. That copies those that are left, so it
// has to be in proportion to the load that added the others.
inline fn is_worth_freeing(size_before: Size, size: Size) -> Bool {
  size_before - size > max(size / 16, spare_items)
}

// Use this in place of `truncate` to undo a load, or the list keeps all of that load's memory.
pub inline fn cut_back<T>(edit items: List<T>, size: Size) {
  size_before = items.size
  items.truncate(size)
  free_list_room(edit items, size_before)
}

pub inline fn cut_back_text(edit text: Text, size: Size) {
  size_before = text.size
  text.truncate(size)
  if is_worth_freeing(size_before, text.size) { text.shrink_to_fit() }
}

// These two are for undoing that has to take items out one at a time. Call them afterward.
pub inline fn free_list_room<T>(edit items: List<T>, size_before: Size) {
  if is_worth_freeing(size_before, items.size) { items.shrink_to_fit() }
}

pub inline fn free_map_room<K: Key, V>(edit entries: Map<K, V>, size_before: Size) {
  if is_worth_freeing(size_before, entries.size) { entries.shrink_to_fit() }
}

// A load leaves its scratch space for the next one, so that small loads don't allocate. Space that
// held more classes, interfaces or tables than this is freed, so that one huge load doesn't stay.
pub const most_scratch_kept = 1024
