import random { Rng }

import ./model
import ./workloads { random_command, random_value }

// Mostly transfers, with varints of every size.
fn random_log(edit rng: Rng, record_count: Size) -> List<u8> {
  var log = List<u8>()
  for _ in 0..40 {
    from = rng.below(record_count) >> rng.below(12)
    to = rng.below(record_count) >> rng.below(12)
    log.extend(match rng.below(20) {
      0 => [0, 8, 0, 7, 0]
      2..=4 => [0, 9, 0, 7, 7, 8, 1, 7, 0]
      1 => model.command_entry(random_command(edit rng, record_count))
      else => model.command_entry(:transfer(from, to, random_value(edit rng)))
    })
  }

  log
}

fn Outline.transfer_ends(self) -> List<(Size, Size)> {
  var ends = List<(Size, Size)>(), transfers = 0, commands = 0
  for item in @items {
    match item {
      :transfers(count) => for both in @transfers[transfers..transfers + count] {
        ends.push(skimming.split(both))
        transfers += 1
      }
      :command => {
        if @commands[commands] is :transfer(from, to, _) { ends.push((from, to)) }
        commands += 1
      }
      :pairs(_) | :results(_) | :bare_cut(_) => {}
    }
  }

  ends
}

test "an outline has what reading one entry at a time finds, even in a damaged log" (seed: u64) {
  var rng = random.new(seed)
  for record_count in [1, 200, 1_000_000, 1 << 28, 1 << 33] {
    var log = random_log(edit rng, record_count)
    for _ in 0..rng.below(3) { log[rng.below(log.size)] ^= u8(1) << min(rng.below(12), 7) }

    var sizes = List<Int>(), ends = List<(Size, Size)>(), at: Size = 0
    while at < log.size {
      start = at
      entry = entries.read_entry(log, edit at, record_count, _ => {}) catch _ { break }
      sizes.push(at - start)
      if entry is some(:transfer(from, to, _)) { ends.push((from, to)) }
    }

    var outline = Outline {}
    outline.read(log, record_count, 0)
    expect outline.entry_sizes == sizes and outline.transfer_ends() == ends
    expect outline.end == sizes.sum() and outline.is_cut_short == (outline.end < log.size)
  }
}
