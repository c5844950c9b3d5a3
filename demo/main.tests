import system { FakeLog, FakeStdout }

test "the demo tells its story" {
  var stdout = FakeStdout.new()
  with Console = edit stdout, Log = FakeLog.new() { expect main() == 0 }
  expect stdout.out.utf8() == """
    0:00:00  gateway: child 1 attached, and wakes every 60s
    0:00:00  valve: waking every 60s
    0:00:10  two settings and a command are sent while the valve sleeps
    0:00:10  gateway: message 0 replaced
    0:01:00  valve: message 1 says heat to 21
    0:01:00  gateway: message 1 acknowledged
    0:01:00  valve: message 2 says blink
    0:01:00  gateway: message 2 acknowledged
    0:10:10  the gateway would like the valve to wake less often
    0:11:00  gateway: child 1 now wakes every 300s
    0:11:00  gateway: message 3 acknowledged
    0:11:00  valve: waking every 300s
    0:20:00  the valve goes out of range, with two messages on their way
    0:30:00  gateway: message 4 expired
    1:11:00  gateway: child 1 lost
    1:11:00  valve: lost the gateway
    3:00:00  the valve is back in range
    3:05:54  valve: message 5 says heat to 16
    3:05:54  gateway: child 1 attached, and wakes every 300s
    3:05:54  gateway: message 5 acknowledged
    3:05:54  valve: waking every 300s
    4:00:00  the valve's receiver has been on for 19.421819s

    """
}
