import system { FakeLog, FakeStdout }

test "the demo follows the flood, and says why each stale reading is stale" {
  var stdout = FakeStdout.new()
  code = with Console = edit stdout, Log = FakeLog.new() { main() }
  printed = stdout.out.utf8_lossy()
  expect code == 0
  for line in [
    "    40  170.656  170.656  good\n",
    "    16  170.272  170.242  stale for 120s: unconfirmed_correction  bird on the plate\n",
    "    36  170.592  170.543  stale for 180s: no_echo                 foam\n",
    "    55  170.896  170.881  stale for 60s: fault(overrun)           lost samples\n",
    "    96  172.436  171.519  stale for 120s: unconfirmed             surge\n",
    "   110  172.660  172.661  fair\n",
    "By the target, the thermometer read 4.0 degrees high at minute 120.\n",
  ] {
    expect printed.contains(line)
  }
}
