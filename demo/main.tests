import system { FakeLog, FakeStdout }

test "the attack fails, and the report names the rare types" {
  var stdout = FakeStdout.new()
  code = with Console = edit stdout, Log = FakeLog.new() { main() }
  expect code == 0
  expect stdout.out.utf8_lossy() == """
    After 1,000 buffers: there's no live object at the address
    A Text takes the slot: true
    The stale parent link is none: true
    Freeing it as a buffer: the address doesn't belong to that group

    Held by groups              408 KiB
    Needed without separation   376 KiB
    Cost of separation           32 KiB
    Of that, due to rare types    8 KiB
    Spare in groups              20 KiB
    Not yet given to a group    616 KiB

      Cost    Held   Spare  Slot  At peak  Rare  Types (allocations)
    20 KiB  20 KiB  20 KiB  64 B        0  no    ParserToken (300)
     4 KiB  64 KiB   0 KiB  64 B    1,000  no    ScriptBuffer (1,000)
     4 KiB   4 KiB   0 KiB  64 B        1  yes   private SecurityOrigin (1)
     4 KiB   4 KiB   0 KiB  64 B        2  yes   Gamepad (2)


    """
}
