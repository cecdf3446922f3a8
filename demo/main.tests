import system { FakeLog, FakeStdout }

test "the demo logs both forms, cuts a chain and recovers" {
  var stdout = FakeStdout.new()
  code = with Console = edit stdout, Log = FakeLog.new() { main() }
  expect code == 0
  expect stdout.out.utf8_lossy().trim_end() == """
    open branch 0              command       8 bytes
    open branch 1              command      10 bytes
    open branch 2              command      10 bytes
    open branch 3              command      10 bytes
    pay a neighbor             command       5 bytes
    pay interest at branch 1   command      10 bytes
    pay interest at branch 1   command      10 bytes
    pay interest at branch 1   results  50,298 bytes, to cut its chain
    pay interest at branch 1   command      10 bytes
    seal the books             results      14 bytes
    charge a fee, with no sync command       9 bytes

    The power fails, with 50,433 bytes on the disk.
    Recovery reran chains of [25004, 25001, 25001, 25001] steps.
    Every synced record is back: true
    """
}
