test "a power cut leaves synced bytes alone" (synced: List<u8>, unsynced: List<u8>, seed: u64) {
  var disk = SimulatedDisk([1, 2])
  disk.append(synced)
  disk.overwrite(1, [9])
  disk.sync()
  disk.append(unsynced)
  expect disk.after_power_cut(seed).bytes.starts_with(concat([[1, 9], synced]))
}

test "an append that wasn't synced may be kept, cut short or garbled" {
  var disk = SimulatedDisk([]), fates = Set<Text>()
  disk.append(List.filled(3 * sector_size, u8(7)))
  for seed in 0..100 {
    bytes = disk.after_power_cut(u64(seed)).bytes
    if bytes == disk.bytes { fates.add("kept") }
    if bytes.size < disk.bytes.size { fates.add("cut short") }
    if bytes.any(byte => byte != 7) { fates.add("garbled") }
  }

  expect fates.size == 3
}

test "an overwrite is kept whole or lost whole, and may outlive an earlier append" {
  var disk = SimulatedDisk([1, 2]), found = Set<(List<u8>, Int)>()
  disk.append([0])
  disk.overwrite(0, [3, 4])
  disk.overwrite(0, [5, 6])
  for seed in 0..100 {
    bytes = disk.after_power_cut(u64(seed)).bytes
    found.add((copy bytes[..2], bytes.size))
  }

  expect found.keys().sorted() == [([1, 2], 2), ([1, 2], 3), ([5, 6], 2), ([5, 6], 3)]
}

test "a shrinking may be undone in whole or in part, until it's synced" {
  var disk = SimulatedDisk([1, 2, 3]), found = Set<List<u8>>()
  disk.shrink(1)
  expect disk.bytes == [1]
  for seed in 0..100 { found.add(disk.after_power_cut(u64(seed)).bytes) }
  expect found.keys().sorted() == [[1], [1, 2], [1, 2, 3]]

  disk.sync()
  for seed in 0..100 { expect disk.after_power_cut(u64(seed)).bytes == [1] }
}

test "once the power is off, nothing works until the disk is restarted" {
  var disk = SimulatedDisk([1])
  disk.cut_power_after(1)
  disk.append([2])
  expect disk.sync() fails PowerLost {}
  disk.cut_power_after(5)
  expect disk.append([3]) fails PowerLost {}
  expect disk.overwrite(0, [4]) fails PowerLost {}
  expect disk.shrink(0) fails PowerLost {}
  expect disk.bytes == [1, 2]

  var restarted = disk.after_power_cut(0).cut_to(1)
  restarted.append([5])
  expect restarted.bytes == [1, 5]
}
