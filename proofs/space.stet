// Why a table's slots were free before it was placed, and are taken afterward.
part of space

// The same words, and then perhaps some empty ones.
spec fn is_padded(before: [u64], after: [u64]) -> Bool {
  before.size <= after.size and every at in 0..after.size {
    after[at] == if at < before.size { before[at] } else { 0 }
  }
}

proof fn taken_slot_blocks(word: u64, mask: u32, start: Int, slot: u32) {
  require mask < 64, is_subset(slot, mask), 0 <= start < 64, slot < 64
  claim if has_bit(word, start + slot) { has_bit(blocked_starts(word, mask), start) }
}

proof fn shape_has_its_mask(mask: u32) {
  require mask < 64
  claim shapes[mask].mask == mask
}

// One slot of a shape, in one word.
proof fn fits_in_word(shape: Shape, word: u64, starts: u64, start: Int, slot: u32) {
  require (starts & ~shape.starts) == 0, (starts & blocked_starts(word, shape.mask)) == 0
  require has_bit(starts, start), is_subset(slot, shape.mask)
  claim start + slot < 64 and not has_bit(word, start + slot)
  claim has_bit(word | (shape.slots <<% start), start + slot)

  prove (u32(start) & shape.mask) == 0

  taken_slot_blocks(word, shape.mask, start, slot)
}

proof fn splits_into_word_and_bit(number: u32, mask: u32) {
  claim (number & mask) == 64 * ((number & mask) >> word_bits) + (number & mask & within_word)
  claim is_subset((number & mask) >> word_bits, mask >> word_bits)
  claim is_subset(number & mask & within_word, mask & within_word)
}

// The search padded `before` to make `free`, and marking the lowest of `starts` made `after`.
proof fn is_placed(
  before: [u64],
  free: [u64],
  after: [u64],
  mask: u32,
  shape: Shape,
  first: Size,
  starts: u64,
) {
  spec offset = starts.trailing_zeros()
  spec slots = shape.slots <<% offset

  require is_padded(before, free), after.size == free.size
  require shape.mask == mask & within_word, starts != 0, (starts & ~shape.starts) == 0
  require every at in 0..free.size { after[at] == free[at] or after[at] == free[at] | slots }
  require every word: u32 {
    if is_subset(word, mask >> word_bits) {
      first + word < free.size
        and (starts & blocked_starts(free[first + word], shape.mask)) == 0
        and after[first + word] == free[first + word] | slots
    }
  }

  claim every number: u32 {
    not has_slot(before, 64 * first + offset + (number & mask))
      and has_slot(after, 64 * first + offset + (number & mask))
  } by {
    splits_into_word_and_bit(number, mask)
    word = (number & mask) >> word_bits
    fits_in_word(shape, free[first + word], starts, offset, number & mask & within_word)
  }

  claim every slot: Int {
    if has_slot(before, slot) { has_slot(after, slot) }
  }
}

// Whether a trial is under way that began with the earlier space.
pub spec fn Space.can_go_back_to(self, earlier: Space) -> Bool {
  trial = @trial else return false
  earlier.trial is none
    and trial.word_count == earlier.taken.size <= @taken.size
    and trial.shape_resumes_at == earlier.shape_resumes_at
    and trial.widest == earlier.widest
    and (every at, word in earlier.taken { word == trial.word_before(@taken, at) })
    and (every mask: u32 {
      earlier.resume_at.get(mask) == place_before(@resume_at, trial.resume_at, mask)
    })
    and every likeness: (u32, Int) {
      earlier.furthest.get(likeness) == place_before(@furthest, trial.furthest, likeness)
    }
}

spec fn Trial.word_before(self, taken: [u64], at: Size) -> u64? {
  if @taken.has(at) { @taken[at] } else { taken.get(at) }
}

spec fn place_before<K: Key + Copy + Owned>(
  places: Map<K, Size>,
  saved: Map<K, Size?>,
  key: K,
) -> Size? {
  if saved.has(key) { saved[key] } else { places.get(key) }
}
