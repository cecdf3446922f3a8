// Gives some of a range of ids new ones, in the same order but with no gaps.

must only panic explicitly

import masks { clear_first_set_bit, first_set_bit }

pub type Renumbering {
  // A bit for each old id that's kept.
  kept: List<u64>,
  // How many are kept before each word of those bits.
  ranks: List<Size>,
} where ranks.size == kept.size
  claim every index, rank in @ranks { rank <= 64 * index and rank == count_kept(@kept[..index]) }

spec fn count_kept(words: [u64]) -> Int { words.sum(word => word.count_ones()) }

pub spec fn has_id(words: [u64], id: Int) -> Bool {
  id >= 0 and words.get(id / 64) is some(word) and has_bit(word, id % 64)
}

pub spec fn Renumbering.is_kept(self, id: Int) -> Bool { has_id(@kept, id) }

pub spec fn Renumbering.id_for(self, id: Int) -> Int {
  if 0 <= id <= 1 << 56 { @new_id_or_zero(id) } else { 0 }
}

// Whether these are the old ids that are kept, each at its new id.
pub spec fn Renumbering.keeps_just(self, ids: [Size]) -> Bool {
  (every at, id in ids { @new_id(id) == at }) and every id: Size {
    if @new_id(id) is some(at) { ids.get(at) == id }
  }
}

// `kept` has a bit for each old id, 64 to a word.
pub fn Renumbering.new(take kept: List<u64>) -> Renumbering {
  claim every id: Size { result.is_kept(id) == has_id(kept, id) }

  var ranks = List<Size>(), count = 0
  for word in kept {
    ranks.push(count)
    count += word.count_ones()
  }

  Renumbering { kept, ranks }
}

pub inline fn Renumbering.new_id(self, id: Size) -> Size? {
  claim (result is not none) == @is_kept(id)
  claim if result is some(new) { new <= id }

  word = try @kept.get(id / 64)
  bit = u64(1) << (id % 64)
  if (word & bit) == 0 { return none }
  @ranks[id / 64] + (word & (bit - 1)).count_ones()
}

pub inline fn Renumbering.new_id_or_zero(self, id: Size) -> Size { @new_id(id) else 0 }

// The old ids that are kept, in ascending order.
pub fn Renumbering.kept_ids(self) -> List<Size> {
  claim @keeps_just(result)

  var ids = List<Size>()
  for index, word in @kept {
    invariant ids.size == count_kept(@kept[..index]) and every at, id in ids { @new_id(id) == at }
    invariant every id in 0..64 * index {
      if @is_kept(id) { ids.has(id) }
    }

    var left = word
    while left != 0 {
      invariant is_top_of(left, word) and ids.size == @ranks[index] + (word ^ left).count_ones()
      invariant every id in 0..64 * index + 64 {
        if @is_kept(id) { ids.has(id) or has_bit(left, id - 64 * index) }
      }

      proof lowest_bit_is_next(left, word, first_set_bit(left))
      ids.push(64 * index + first_set_bit(left))
      left = clear_first_set_bit(left)
    }
  }

  ids
}

// Whether these are all of the word's bits from some place up.
spec fn is_top_of(left: u64, word: u64) -> Bool { left == (word & (left | (0 -% left))) }

proof fn lowest_bit_is_next(left: u64, word: u64, bit: Int) {
  require left != 0, is_top_of(left, word), 0 <= bit < 64, bit == first_set_bit(left)
  claim is_top_of(clear_first_set_bit(left), word) and has_bit(word, bit)
  claim (word & ((u64(1) << bit) - 1)) == (word ^ left)
  claim (word ^ clear_first_set_bit(left)).count_ones() == (word ^ left).count_ones() + 1
}
