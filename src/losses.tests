test share_of {
  5m, 0    => 0s
  5m, 1    => 3s
  298s, 1  => 2.98s
  8h, 10   => 48m
  1us, 10  => 0s
  199us, 1 => 1us
}

test "the share of the longest length that there is doesn't overflow" {
  endless = Duration.from_seconds(Int.max_value())
  expect share_of(endless, 10) == endless / 10
}
