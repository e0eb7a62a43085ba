test working_kind {
  Tally { points: 2, runs: 1 }        => :array
  Tally { points: 3, runs: 1 }        => :runs
  Tally { points: 1024, runs: 256 }   => :runs
  Tally { points: 1024, runs: 257 }   => :array
  Tally { points: 1025, runs: 257 }   => :bitmap
  Tally { points: 60_000, runs: 256 } => :runs
}
