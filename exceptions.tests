import random

test "a record has the owner that it was last given, in a list or a table" (seed: u64) {
  var rng = random.new(seed)
  var exceptions = Exceptions(600), model = Map<Int, Int>()
  for owner in 1..200 {
    record = page_size - 30 + rng.below(50)
    exceptions.put(record, owner)
    model[record] = owner
    if rng.below(150) == 0 {
      exceptions.clear(0)
      model.retain((kept, _) => kept >= page_size)
    }

    probe = page_size - 30 + rng.below(50)
    expected = model.get(probe) else continue
    expect exceptions.get(probe) == expected

    var wanted: PageMask = [0; 8], found: List<Size> = [0]
    wanted[probe % page_size / 64] = u64(1) << (probe % 64)
    exceptions.list_owners(probe / page_size, wanted, edit found)
    expect found == [0, expected]
  }
}
