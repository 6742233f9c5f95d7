import system { FakeLog, FakeStdout }

test "the demo keeps its guarantees and its estimates apart" {
  var stdout = FakeStdout.new()
  code = with Console = edit stdout, Log = FakeLog.new() { main() }
  expect code == 0
  expect stdout.out.utf8_lossy() == """
    Mean 1782/5 = 356.4
    Variance 2847704/125 = 22781.6
    Where the variance comes from
      job size         33.7%
      kind of day      25.9%
      calm arrivals    24.3%
      rush arrivals    10.1%
      pace              4.7%
      cleanup           0.4%
      (jointly)         0.9%
    Guaranteed
      480 or more: at most 59.86% (Cantelli's bound)
      720 or more: at most 10.27% (the four-moment bound)
      960 or more: at most 1.38% (the four-moment bound)
    Guaranteed plan, to be overrun on at most one day in twenty
      capacity: 810, exceeded with a chance of at most 4.53% (the four-moment bound)
      overtime: at most 2.5 on average (the fourth-power bound)
      idle time: at most 456.1 on average (the fourth-power bound)
      floor: 15, missed with a chance of at most 4.44% (the four-moment bound)
    Approximate
      50th percentile: about 333.8 (shifted gamma approximation)
      95th percentile: about 637.2 (shifted gamma approximation)
      99th percentile: about 803.8 (shifted gamma approximation)

    """
}
