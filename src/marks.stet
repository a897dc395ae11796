// Some reads that share no leaves, in which the next one from any leaf on is quick to find. Each is
// marked at its last leaf, so a piece of a million parts takes one mark.
import ./catalog { Catalog }
import ./peaks { Peaks }

// A mark is one more than its read's index, since a leaf with no mark has 0.
pub type Marks { leaves: Peaks }

pub spec fn Marks.include(self, read_index: Int) -> Bool {
  opaque

  read_index >= 0 and any mark in @leaves.heights { mark == read_index + 1 }
}

pub spec fn Marks.are_for(self, catalog: Catalog) -> Bool {
  @leaves.heights.size == catalog.first_piece and every leaf, mark in @leaves.heights {
    mark == 0 or (mark <= catalog.reads.size and catalog.leaves_of(mark - 1).end == leaf + 1)
  }
}

// `is_marked` has a flag for each of the plan's reads and each part.
pub fn Marks.new(is_marked: [Bool]) -> Marks {
  leaves = List<Size>.filled_by(is_marked.size, leaf => if is_marked[leaf] { leaf + 1 } else { 0 })
  Marks { leaves: Peaks(leaves) }
}

pub fn Marks.has(self, read_index: Size, catalog: Catalog) -> Bool {
  @leaves.heights[catalog.leaves_of(read_index).end - 1] == read_index + 1
}

pub fn Marks.set(edit self, read_index: Size, is_marked: Bool, catalog: Catalog) {
  @leaves.set(catalog.leaves_of(read_index).end - 1, if is_marked { read_index + 1 } else { 0 })
}

// The first marked read that has this leaf or a later one.
pub fn Marks.first_from(self, leaf: Size) -> Size? {
  mark = try @leaves.heights.get(@leaves.first_above(0, leaf))
  mark - 1
}
