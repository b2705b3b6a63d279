import system { FakeStdout }

test "the demo prints a filter, its answers, a refusal and a policy's explanations" {
  var stdout = FakeStdout.new()
  with Console = edit stdout { main() }
  expect stdout.out.utf8_lossy().lines() == [
    "0: if r0.high > 0x00000000 jump to 6",
    "1: if r0.low > 0x00000007 jump to 6",
    "2: if signed r1.high < -1 jump to 6",
    "3: if signed r1.high > -1 jump to 5",
    "4: if r1.low < 0xfffff000 jump to 6",
    "5: accept",
    "6: reject",
    "seek(7, -4096) is accepted",
    "seek(7, -4097) is rejected",
    "seek(4294967296, 0) is rejected",
    "can't filter Write: buffer is a pointer, a slice or a borrow, which a filter can't follow; "
      + "label is a pointer, a slice or a borrow, which a filter can't follow",
    "no shape fits: flags of Seek",
    "allowed by Anything",
    "forbidden by Inject",
  ]
}
