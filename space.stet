// Finds room for each table in the flat array.
//
// A table that starts at `start` only ever reads the slots at `start + (number & mask)`. If its
// mask skips a bit, there are gaps between those, and other tables go in the gaps. Room is only
// given back by undoing a trial.
part proofs/space

import ./growth { cut_back, free_map_room }
import ./masks { is_subset, next_subset }

// The search looks at a word of 64 slots at a time.
const word_bits = 6
const within_word: u32 = (1 << word_bits) - 1

// How many words before the furthest table like it a wide table may still look for room.
const look_back = 1024

pub type Space {
  // A bit for each slot, which is set if a table has that slot.
  taken: List<u64> = [],
  // For each shape, the first word that may have room for it.
  shape_resumes_at: [Size; 1 << word_bits] = [0; 1 << word_bits],
  // For each mask that spans words, the word where its last table went.
  resume_at: Map<u32, Size> = Map(),
  // For each shape and count of words, the furthest word where such a wide table went.
  furthest: Map<(u32, Int), Size> = Map(),
  // The most words that one table has stretched over.
  widest: Size = 0,
  trial: Trial? = none,
}

// How things were when a trial began. A long array has many words and masks, so one of those is
// only saved when it's about to change.
type Trial {
  word_count: Size,
  shape_resumes_at: [Size; 1 << word_bits],
  widest: Size,
  taken: Map<Size, u64> = Map(),
  resume_at: Map<u32, Size?> = Map(),
  furthest: Map<(u32, Int), Size?> = Map(),
}

pub fn Space.new() -> Space { Space {} }

// Lets what's reserved from here on be given back. A trial ends with `keep` or `undo`.
pub fn Space.begin_trial(edit self) {
  claim if not (old self).is_on_trial() { @can_go_back_to(old self) }
  claim @takes_the_same_as(old self)

  @trial = Trial { word_count: @taken.size, shape_resumes_at: @shape_resumes_at, widest: @widest }
}

pub inline fn Space.keep(edit self) {
  claim not @is_on_trial() and @takes_the_same_as(old self)

  @trial = none
}

// The searches' starting points go back too, since they decide where later tables go.
pub fn Space.undo(edit self, earlier: ProofOnly<Space>) {
  proved require @can_go_back_to(earlier)
  claim self == earlier and @takes_the_same_as(earlier) and not @is_on_trial()

  trial = @trial.take() else panic("a trial has begun")
  for at, word in trial.taken { @taken[at] = word }
  cut_back(edit @taken, trial.word_count)
  @shape_resumes_at = trial.shape_resumes_at
  restore(edit @resume_at, trial.resume_at)
  restore(edit @furthest, trial.furthest)
  @widest = trial.widest
}

fn save<K: Key + Copy + Owned>(edit saved: Map<K, Size?>, places: Map<K, Size>, key: K) {
  claim saved.has(key)
  claim every each: K {
    place_before(places, saved, each) == place_before(places, old saved, each)
  }

  _ = saved.get_or_insert(key, places.get(key))
}

fn restore<K: Key + Copy + Owned>(edit places: Map<K, Size>, saved: Map<K, Size?>) {
  claim every key: K { places.get(key) == place_before(old places, saved, key) }

  size_before = places.size
  for key, place in saved {
    if place is some(word) { places[key] = word } else { places.swap_remove(key) }
  }

  free_map_room(edit places, size_before)
}

// Saves the words of a table that starts in the word `first`.
fn Trial.save_words(edit self, taken: [u64], first: Size, words: u32) {
  claim identical(self, Trial { ..old self, taken: @taken })
  claim every at: Size { @word_before(taken, at) == (old self).word_before(taken, at) }
  claim every word: u32 {
    if is_subset(word, words) and first + word < @word_count { @taken.has(first + word) }
  }

  var word: u32 = 0
  loop {
    invariant is_subset(word, words)
    invariant every done: u32 {
      if is_subset(done, words) and done < word and first + done < @word_count {
        @taken.has(first + done)
      }
    }

    at = first + word
    if at < @word_count { _ = @taken.get_or_insert(at, taken[at]) }
    word = next_subset(word, words)
    if word == 0 { return }
  }
}

pub spec fn Space.is_taken(self, slot: Int) -> Bool { has_slot(@taken, slot) }

pub spec fn Space.takes_the_same_as(self, other: Space) -> Bool { @taken == other.taken }

pub spec fn Space.is_on_trial(self) -> Bool { @trial is not none }

spec fn has_slot(taken: [u64], slot: Int) -> Bool {
  0 <= slot and slot / 64 < taken.size and has_bit(taken[slot / 64], slot % 64)
}

// Takes the slots for a table with this mask, and returns where the table starts.
pub inline fn Space.reserve(edit self, mask: u32) -> Size {
  // No slot is given out twice.
  claim every number: u32 { not (old self).is_taken(result + (number & mask)) }
  claim every number: u32 { @is_taken(result + (number & mask)) }
  claim every slot: Int {
    if (old self).is_taken(slot) { @is_taken(slot) }
  }

  claim every earlier: Space {
    if (old self).can_go_back_to(earlier) { @can_go_back_to(earlier) }
  }

  spec before = @taken
  words = mask >> word_bits
  shape = shapes[mask & within_word]
  proof shape_has_its_mask(mask & within_word)
  @widest = max(@widest, Int(words) + 1)

  // Tables can only have left wide gaps near the end, so a long array isn't searched from its
  // start.
  var first = max(@shape_resumes_at[shape.mask], @taken.size - 2 * @widest - 64)
  var starts: u64 = 0
  loop {
    invariant is_padded(before, @taken)

    if first == @taken.size { @taken.push(0) }
    if @taken[first].count_ones() <= shape.most_taken {
      starts = shape.starts & ~blocked_starts(@taken[first], shape.mask)
      if starts != 0 { break }
    }

    first += 1
  }

  @shape_resumes_at[shape.mask] = first
  if words != 0 { return @reserve_wide(mask, first) }
  if edit @trial is some(trial) { trial.save_words(@taken, first, 0) }
  spec free = @taken
  @taken[first] |= shape.slots << starts.trailing_zeros()
  proof is_placed(before, free, @taken, mask, shape, first, starts)
  (first << word_bits) + starts.trailing_zeros()
}

// Places a table that lies in several words. Its first word is at `earliest` or after that.
fn Space.reserve_wide(edit self, mask: u32, earliest: Size) -> Size {
  claim every number: u32 { not (old self).is_taken(result + (number & mask)) }
  claim every number: u32 { @is_taken(result + (number & mask)) }
  claim every slot: Int {
    if (old self).is_taken(slot) { @is_taken(slot) }
  }

  claim every earlier: Space {
    if (old self).can_go_back_to(earlier) { @can_go_back_to(earlier) }
  }

  spec before = @taken
  words = mask >> word_bits
  shape = shapes[mask & within_word]
  proof shape_has_its_mask(mask & within_word)
  likeness = (shape.mask, words.count_ones())
  if edit @trial is some(trial) {
    save(edit trial.furthest, @furthest, likeness)
    save(edit trial.resume_at, @resume_at, mask)
  }

  // There are too many masks for each to search on its own, so it skips what tables like it passed.
  edit furthest = @furthest.get_or_insert(likeness, 0)
  edit first = @resume_at.get_or_insert(mask, 0)
  first = max(first, max(earliest, furthest - look_back))
  loop {
    invariant is_padded(before, @taken)
    invariant every other: u32 {
      other == mask or @resume_at.get(other) == (old @resume_at).get(other)
    }

    if @taken.size <= first + words { @taken.grow_to(first + words + 1, 0) }
    if @taken[first].count_ones() <= shape.most_taken {
      starts = free_starts(@taken[first..], words, shape)
      if starts != 0 {
        furthest = max(furthest, first)
        offset = starts.trailing_zeros()
        if edit @trial is some(trial) { trial.save_words(@taken, first, words) }
        spec free = @taken
        mark(edit @taken[first..], words, shape.slots << offset)
        prove if @trial is some(trial) {
          every at in 0..min(trial.word_count, before.size) {
            trial.word_before(@taken, at) == trial.word_before(free, at)
          }
        }

        proof is_placed(before, free, @taken, mask, shape, first, starts)
        return (first << word_bits) + offset
      }
    }

    first += 1
  }
}

// How a table lies in each word that it touches.
type Shape {
  mask: u32,
  // The slots that it has, if it starts at the word's first.
  slots: u64,
  // Where it may start. These line up, so that tables of one shape fill a word with none to spare.
  starts: u64,
  // It can't fit in a word that has more slots taken than this.
  most_taken: Int,
}
  claim @mask < 64
  claim every slot in 0..64 {
    if is_subset(u32(slot), @mask) { has_bit(@slots, slot) }
  }
  claim every start in 0..64 {
    if has_bit(@starts, start) { (u32(start) & @mask) == 0 }
  }

const shapes: List<Shape> = List.filled_by(1 << word_bits, mask => Shape.of(u32(mask)))

fn Shape.of(mask: u32) -> Shape {
  require mask < 64
  claim result.mask == mask

  var slots: u64 = 1, starts: u64 = 1
  for place in 0..word_bits {
    step = 1 << place
    if (mask & u32(step)) != 0 { slots |= slots << step } else { starts |= starts << step }
  }

  Shape { mask, slots, starts, most_taken: 64 - slots.count_ones() }
}

// Returns a bit for each place in the first word where a table could start. The table has that
// shape in each word whose index is a subset of `words`.
fn free_starts(taken: [u64], words: u32, shape: Shape) -> u64 {
  claim (result & ~shape.starts) == 0
  claim every word: u32 {
    if is_subset(word, words) and word < taken.size {
      (result & blocked_starts(taken[word], shape.mask)) == 0
    }
  }

  var starts = shape.starts, word: u32 = 0
  loop {
    invariant is_subset(word, words) and (starts & ~shape.starts) == 0
    invariant every done: u32 {
      if is_subset(done, words) and done < word and done < taken.size {
        (starts & blocked_starts(taken[done], shape.mask)) == 0
      }
    }

    starts &= ~blocked_starts(taken[word], shape.mask)
    word = next_subset(word, words)
    if starts == 0 or word == 0 { return starts }
  }
}

// Returns a bit for each start from which a table would reach one of a word's taken slots.
inline fn blocked_starts(taken: u64, mask: u32) -> u64 {
  var blocked = taken
  for place in 0..word_bits { blocked |= blocked >> (mask & (u32(1) << place)) }
  blocked
}

fn mark(edit taken: [u64], words: u32, slots: u64) {
  claim every at in 0..taken.size {
    taken[at] == (old taken)[at]
      or taken[at] == (old taken)[at] | slots and at <= words and is_subset(u32(at), words)
  }

  claim every word: u32 {
    if is_subset(word, words) {
      word < taken.size and taken[word] == (old taken)[word] | slots
    }
  }

  var word: u32 = 0
  loop {
    taken[word] |= slots
    word = next_subset(word, words)
    if word == 0 { return }
  }
}
