test extra_time {
  0, 4     => 0s
  4, 4     => 0s
  6, 4     => 50ms
  40, 4    => 900ms
  9_000, 4 => 900ms
}
