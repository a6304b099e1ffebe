// Tries a sketched play again with noise, which may spoil a few of the runs.

import random
import /src/ledger { Report }
import ./feed { Blast, Frame, split }
import ./gym { point }

// How many noisy runs a test makes, and how many of those may go wrong.
pub table Allowance | runs: Int | most_wrong: Int {
  in_5_of_5         | 5         | 0
  in_98_of_100      | 100       | 2
  in_95_of_100      | 100       | 5
}

// Adds 2 cm of noise to each position.
pub fn with_noise(take frames: List<Frame>, seed: Int) -> List<Frame> {
  var rng = random.new(seed)
  for edit frame in frames {
    for edit position in frame.positions {
      position += point(rng.normal(), rng.normal(), rng.normal()) * 0.02
    }
  }

  frames
}

// Makes each of the runs, which is given its own seed.
pub fn expect_runs(allowance: Allowance, is_right: fn(Int) -> Bool) {
  var wrong_seeds = List<Int>()
  for seed in 0..allowance.runs {
    if not is_right(seed) { wrong_seeds.push(seed) }
  }

  expect wrong_seeds.size <= allowance.most_wrong
}

// The report is right with no noise, and with it as often as the allowance says.
pub fn expect_despite_noise(
  frames: [Frame],
  whistles: [Blast],
  allowance: Allowance,
  is_right: fn(Report) -> Bool,
) {
  expect is_right(split(frames, whistles: whistles))
  expect_runs(allowance, seed => is_right(split(with_noise(frames, seed), whistles: whistles)))
}
