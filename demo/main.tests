import system { FakeStdout }

test "the demo prints a row for each period of the day" {
  var stdout = FakeStdout.new()
  code = with Console = edit stdout { main() }
  expect code == 0
  expect stdout.out.utf8_lossy().lines()[2..] == [
    "              cars  cycle  main side gate  thinned out  extended  skipped  mean wait",
    "night          575    49s   16s  10s   6s          143         0       70         3s",
    "morning rush  3455   120s   72s  21s  10s          303         4       64        16s",
    "midday        7221    72s   35s  13s   7s         1508         2      536        10s",
    "shift change  1582   120s   40s  22s  41s          171         2        2        24s",
    "match ends    1497   120s   32s  64s   7s          153         2       61        18s",
    "evening       2592    53s   22s   8s   6s          720         1      344         5s",
  ]
}
