fn accept_pairs(pairs: [(F64, F64)]) -> Size {
  accept(pairs.map(((seconds, liters)) => Reading { seconds, liters })).items.size
}

test "increasing readings are accepted, from zero or not" {
  expect accept_pairs([]) == 0
  expect accept_pairs([(0.0, 0.0), (30.0, 0.5), (60.0, 0.9)]) == 3
  expect accept_pairs([(30.0, 0.5), (30.001, 0.5001)]) == 2
}

test "a time that repeats or goes back is refused" {
  expect accept_pairs([(0.0, 0.0), (30.0, 0.5), (each(30.0, 29.0), 0.9)]) fails BadReading {
    number: 3,
    fault: :time_not_increasing,
  }
}

test "a volume that repeats or goes back is refused" {
  expect accept_pairs([(30.0, 0.5), (60.0, each(0.5, 0.4)), (90.0, 0.1)]) fails BadReading {
    number: 2,
    fault: :volume_not_increasing,
  }
}

test "a value that no instrument gives is refused" {
  value = each(-9999.0, 3.4e38, 1e-300, F64.infinity(), F64.infinity() * 0.0)
  expect accept_pairs([(value, 1.0)]) fails BadReading { number: 1, fault: :out_of_range }
  expect accept_pairs([(1.0, value)]) fails BadReading { number: 1, fault: :out_of_range }
}

// The claims call `is_in_range` too, so only a test can hold its bounds.
test is_in_range {
  0.0      => true
  1e-30    => true
  1e30     => true
  0.99e-30 => false
  1.01e30  => false
  -1e-30   => false
}
