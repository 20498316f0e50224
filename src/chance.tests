fn shown(part: Count, whole: Count) -> Text {
  share = Share { part, whole }
  "{share.percentage()} {share.low()} {share.high()}"
}

test shown {
  7, 20           => "35.0% 18.1% 56.7%"
  9, 16           => "56.3% 33.2% 76.9%"
  0, 1            => "0.0% 0.0% 79.3%"
  100, 100        => "100.0% 96.3% 100.0%"
  50_000, 100_000 => "50.0% 49.7% 50.3%"
}

test "an interval that ends on an exact half is rounded up" {
  expect shown(396, 1375) == "28.8% 26.5% 31.3%"
  expect shown(979, 1375) == "71.2% 68.8% 73.5%"
}

test "only exactly none is 0.0%, and only exactly all is 100.0%" {
  expect shown(0, 100_000) == "0.0% 0.0% 0.1%"
  expect shown(1, 100_000) == "0.1% 0.1% 0.1%"
  expect shown(99_999, 100_000) == "99.9% 99.9% 99.9%"
  expect shown(100_000, 100_000) == "100.0% 99.9% 100.0%"
  expect shown(9_999_999_999, 10_000_000_000) == "99.9% 99.9% 99.9%"
}

test "up to a hundred runs, every interval is the one from the textbook's formula" {
  for whole in 1..=100 {
    for part in 0..=whole {
      (p, n, z) = (F64(part) / F64(whole), F64(whole), 1.96)
      middle = (p + z * z / (2.0 * n)) / (1.0 + z * z / n)
      margin = z * (p * (1.0 - p) / n + z * z / (4.0 * n * n)).sqrt() / (1.0 + z * z / n)
      share = Share { part, whole }
      expect F64(share.low().tenths) == (1000.0 * (middle - margin)).abs().round()
      expect F64(share.high().tenths) == (1000.0 * (middle + margin)).round()
    }
  }
}
