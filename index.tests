// An owner of keys. With few hashes to go round, most keys collide.
type Numbers { hash_count: u32, keys: List<u16> = [], index: Index<u16> = Index.new() }

fn Numbers.hash(self, key: u16) -> u32 { (u32(key) % @hash_count) *% 0x9e37_79b1 }

fn Numbers.find(self, key: u16) -> Id? {
  @index.find(@hash(key), () => key, id => @keys[id] == key, proof_only(Keys { all: @keys }))
}

fn Numbers.add_all(edit self, keys: [u16]) {
  new = keys.filter(key => @find(key) is none)
  @index.make_room(new.size, id => @keys[id], proof_only(Keys { all: @keys }))
  for key in new {
    @keys.push(key)
    @index.add(@hash(key), () => key, proof_only(Keys { all: @keys }))
  }
}

fn run_of(first: u16, count: u8) -> List<u16> { List.filled_by(count, at => first +% u16(at)) }

test "every key is found, however many collide, and a truncation leaves no trace" (
  runs: List<(u16, u8)>,
) {
  var numbers = Numbers { hash_count: each(1, 5, 1 << 16) }
  for (first, count) in runs.first_items(4) {
    before = copy numbers
    numbers.add_all(run_of(first, count))
    numbers.index.truncate(
      before.keys.size,
      id => numbers.keys[id],
      proof_only(Keys { all: numbers.keys }),
    )
    numbers.keys.truncate(before.keys.size)
    expect numbers == before

    numbers.add_all(run_of(first, count / 2))
    numbers.index.settle(id => numbers.keys[id], proof_only(Keys { all: numbers.keys }))
    for key in run_of(first, count) { expect numbers.find(key) == numbers.keys.find(key).map(Id) }
  }
}

test "a search compares only a few keys, even if they all have one hash" {
  var numbers = Numbers { hash_count: 1 }, compared = 0
  numbers.add_all(List.filled_by(2000, at => u16(at)))
  found = numbers.index.find(
    0,
    () => 1999,
    id => {
      compared += 1
      id == 1999
    },
    proof_only(Keys { all: numbers.keys }),
  )

  expect found == 1999 and compared == group_size * groups_to_search
}
