// Gives some of a range of ids new ones, in the same order but with no gaps.

pub type Renumbering {
  // A bit for each old id that's kept.
  kept: List<u64>,
  // How many are kept before each word of those bits.
  ranks: List<Size>,
} where ranks.size == kept.size
  claim every index, rank in @ranks { rank <= 64 * index }

// `kept` has a bit for each old id, 64 to a word.
pub fn Renumbering.new(take kept: List<u64>) -> Renumbering {
  var ranks = List<Size>(), count = 0
  for word in kept {
    ranks.push(count)
    count += word.count_ones()
  }

  Renumbering { kept, ranks }
}

pub inline fn Renumbering.new_id(self, id: Size) -> Size? {
  word = try @kept.get(id / 64)
  bit = u64(1) << (id % 64)
  if (word & bit) == 0 { return none }
  @ranks[id / 64] + (word & (bit - 1)).count_ones()
}

pub inline fn Renumbering.new_id_or_zero(self, id: Size) -> Size { @new_id(id) else 0 }

// Visits the old ids that are kept, in ascending order.
pub fn Renumbering.each_kept(self, visit: fn(Size)) {
  for index, word in @kept {
    var left = word
    while left != 0 {
      visit(64 * index + left.trailing_zeros())
      left &= left - 1
    }
  }
}
