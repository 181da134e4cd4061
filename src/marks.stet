// The levels of use, in blocks, at which a node acts.
import ./ids { Percent }

pub type Capacity = Int where 1 <= it <= 1 << 40  // Sizes in bytes then fit an Int.

pub data Marks {
  target: Size,  // A source tries to get down to this, and prefers to keep its peers within it.
  full: Size,    // From here on, a node moves volumes away and takes no block from a move.
  capacity: Capacity,
} where target < full <= capacity

pub fn Marks.of(capacity: Capacity, target: Percent, full: Percent) -> Marks {
  require target < full

  Marks { target: capacity * target / 100, full: (capacity * full).ceil_div(100), capacity }
}

expect Marks.of(200, 70, 85) == Marks { target: 140, full: 170, capacity: 200 }
expect Marks.of(1, 70, 85) == Marks { target: 0, full: 1, capacity: 1 }
