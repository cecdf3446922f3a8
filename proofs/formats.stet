// Why the bytes that are written are read back.

part of formats

// A command's entry is read as that command, whatever is before and after it.
pub proof fn command_reads_back(log: [u8], at: Int, command: Command) {
  require appears_at(log, entry_of(command), at)
  claim is_command_at(log, at, at + entry_of(command).size, command)

  numbers = numbers_of(command)
  prove entry_of(command) == encodings(numbers) by {
    cases command
    unfold encodings 6
  }

  numbers_read_back(log, at, numbers)
  prove log[at] == numbers[0] and varint_end(log, at) == at + 1 by {
    prove encoding(Int(numbers[0])) == [u8(numbers[0])]
    prove log[at + 0] == encodings(numbers)[0]
    varints.reads_back(log, at, numbers[0])
  }

  numbers_make_command(log, at, at + entry_of(command).size, command)
}

proof fn numbers_make_command(log: [u8], at: Int, end: Int, command: Command) {
  require has_numbers(log, at, end, numbers_of(command))
  require log.get(at) is some(tag) and tag == numbers_of(command)[0], varint_end(log, at) == at + 1
  claim is_command_at(log, at, end, command) by {
    cases command
    unfold has_numbers 6
    unfold command_at
  }
}

spec fn numbers_of(command: Command) -> List<u64> {
  claim result.size >= 3 and 1 <= result[0] <= 8

  match command {
    :fill(span, value) => [1, u64(span.start), u64(span.size()), zigzag(value)]
    :add(span, amount) => [2, u64(span.start), u64(span.size()), zigzag(amount)]
    :scale(span, numerator, denominator) => [
      3,
      u64(span.start),
      u64(span.size()),
      zigzag(numerator),
      u64(denominator),
    ]
    :duplicate(span, to) => [4, u64(span.start), u64(span.size()), u64(to)]
    :sort(span) => [5, u64(span.start), u64(span.size())]
    :transfer(from, to, amount) => [6, u64(from), u64(to), zigzag(amount)]
    :sum(span, to) => [7, u64(span.start), u64(span.size()), u64(to)]
    :digest(span, rounds, to) => [8, u64(span.start), u64(span.size()), u64(rounds), u64(to)]
  }
}

pub spec fn encodings(numbers: [u64]) -> [u8] {
  if numbers.size == 0 { [] } else { encoding(Int(numbers[0])) + encodings(numbers[1..]) }
}

spec fn has_numbers(log: [u8], at: Int, end: Int, numbers: [u64]) -> Bool {
  if numbers.size == 0 { return at == end }
  has_varint(log, at)
    and varint_at(log, at) == numbers[0]
    and has_numbers(log, varint_end(log, at), end, numbers[1..])
}

proof fn numbers_read_back(log: [u8], at: Int, numbers: [u64]) {
  require appears_at(log, encodings(numbers), at)
  claim has_numbers(log, at, at + encodings(numbers).size, numbers)

  if numbers.size > 0 {
    both_appear(log, at, encoding(Int(numbers[0])), encodings(numbers[1..]))
    varints.reads_back(log, at, numbers[0])
    numbers_read_back(log, varint_end(log, at), numbers[1..])
  }
}

proof fn both_appear(log: [u8], at: Int, first: [u8], second: [u8]) {
  require appears_at(log, first + second, at)
  claim appears_at(log, first, at) and appears_at(log, second, at + first.size)
}
