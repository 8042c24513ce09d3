test "each level is fainter than the last by the ladder's factor" {
  ladder = Ladder { strongest: 100, factor: 3 }
  expect [1, 2, 4].map(level => ladder.dilution(level)) == ["1:100", "1:300", "1:2,700"]
}

test "a dilution of a million or more is rounded, and put in words" {
  expect Ladder { strongest: 999_999 }.dilution(1) == "1:999,999"
  expect Ladder { strongest: 1_000_000 }.dilution(1) == "1:1 million"
  expect Ladder { strongest: 350_000, factor: 3 }.dilution(2) == "1:1.05 million"
  expect Ladder { strongest: 500_000, factor: 3 }.dilution(2) == "1:1.5 million"
  expect Ladder { strongest: 100, factor: 3 }.dilution(10) == "1:1.97 million"
  expect Ladder { strongest: 1_000_000, factor: 10 }.dilution(12) == "1:100 quadrillion"
}
