const perfect = Counts {
  requests: 100,
  requested_bytes: 8192,
  served: 100,
  served_bytes: 8192,
  peak_live_bytes: 4096,
  footprint: 4096,
  accesses: 2000,
  bytes_touched: 8000,
}

fn score(counts: Counts) -> Int { counts.marks().score() }

test score {
  perfect                                         => 100
  Counts { ..perfect, accesses: 0, bytes_touched: 0 } => 100
  Counts { ..perfect, accesses: 2001 }            => 99
  Counts { ..perfect, footprint: 8192 }           => 70
  Counts { ..perfect, accesses: 4000 }            => 90
  Counts { ..perfect, bytes_touched: 32_000 }     => 85
  Counts { ..perfect, requests: 200 }             => 50
  Counts { ..perfect, requested_bytes: 32_768 }   => 25
  Counts { requests: 100, requested_bytes: 8192 } => 0
  Counts {}                                       => 0
}

test "each mark comes from its own count" {
  counts = Counts {
    ..perfect,
    requests: 125,
    footprint: 12_288,
    accesses: 8000,
    bytes_touched: 16_000,
  }

  expect counts.marks() == Marks { served: 80, space: 33, bytes_touched: 50, accesses: 25 }
  expect score(counts) == 27
}

test "par gains a byte for each kept byte, and an access for each whole eight" {
  copier = Counts { ..perfect, accesses: 2010, bytes_touched: 8080 }
  (kept_bytes, bytes_touched, accesses) = each((0, 99, 99), (79, 99, 99), (80, 100, 100))
  expect Counts { ..copier, kept_bytes }.marks()
    == Marks { served: 100, space: 100, bytes_touched, accesses }
}

test "copying every kept byte earns half marks" {
  counts = Counts { ..perfect, kept_bytes: 80_000, accesses: 24_000, bytes_touched: 176_000 }
  expect counts.marks() == Marks { served: 100, space: 100, bytes_touched: 50, accesses: 50 }
}
