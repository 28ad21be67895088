// A first-in, first-out list of amounts in a fixed array. A Deque would do, but it may allocate.
import ./amounts { Units }
import ./network { max_deadline }

// There's room for a frame's arrivals, and for those of each earlier frame that can still wait.
pub const capacity = max_deadline + 1

type Position = Int where 0 <= it < capacity
type Count = Int where 0 <= it <= capacity

pub type Ring { slots: [Units; capacity], start: Position, pub readonly count: Count }

pub spec fn Ring.items(self) -> [Units] {
  opaque

  claim result.size == @count

  range_list(0, @count).map(i => @slots[(@start + i) % capacity])
}

pub fn Ring.new() -> Ring { Ring { slots: [0; capacity], start: 0, count: 0 } }

pub fn Ring.push(edit self, units: Units) {
  require @count < capacity
  claim @items() == old @items() + [units]

  @slots[(@start + @count) % capacity] = units
  @count += 1
}

pub fn Ring.first(self) -> Units {
  require @count > 0
  claim result == @items()[0]

  @slots[@start]
}

pub fn Ring.set_first(edit self, units: Units) {
  require @count > 0
  claim @items() == [units] + (old @items())[1..]

  @slots[@start] = units
}

pub fn Ring.remove_first(edit self) {
  require @count > 0
  claim @items() == (old @items())[1..]

  @start = (@start + 1) % capacity
  @count -= 1
}
