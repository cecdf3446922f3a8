test "a command has to save a byte for each share of its cost, or part of one" {
  settings = Settings { record_count: 1, chain_limit: 0, steps_per_byte: 10 }
  expect [1, 10, 11, 1000].map(cost => settings.max_results_size(5, cost)) == [5, 5, 6, 104]
}
