fn in_register_2(half: Half, relation: Relation, constant: u32) -> Comparison {
  Comparison { register: 2, half, relation, constant }
}

fn call_with(word: u64) -> Registers { [0, 0, word, 0, 0, 0] }

test "a comparison reads one half of one register" {
  call = call_with(0x0000_0005_0000_0009)
  expect in_register_2(:high, :above, 4).holds(call)
  expect not in_register_2(:high, :above, 5).holds(call)
  expect in_register_2(:low, :below, 10).holds(call)
  expect not in_register_2(:low, :below, 9).holds(call)
}

test "only the signed relations read the top bit as a sign" {
  call = call_with(0x8000_0000_0000_0000)
  expect in_register_2(:high, :above, 0).holds(call)
  expect not in_register_2(:high, :below, 0).holds(call)
  expect in_register_2(:high, :signed_below, 0).holds(call)
  expect not in_register_2(:high, :signed_above, 0).holds(call)
  expect in_register_2(:low, :signed_above, 0xffff_ffff).holds(call)
}

test "the smallest programs give one answer" (registers: Registers) {
  expect Program.accept_all().accepts(registers)
  expect not Program.reject_all().accepts(registers)
}

test "an exception spares a call from one comparison, and not from the later ones" {
  var program = Program.accept_all()
  program.jump_if(in_register_2(:low, :above, 9), final_reject)
  program.jump_if_unless(
    in_register_2(:low, :below, 5),
    in_register_2(:high, :above, 0),
    final_reject,
  )
  expect program.accepts(call_with(5)) and not program.accepts(call_with(4))
  expect program.accepts(call_with(0x1_0000_0004))
  expect not program.accepts(call_with(0x1_0000_000a))
}

test "a listing shows where each jump lands" {
  var program = Program.accept_all()
  program.jump_if_unless(
    in_register_2(:low, :below, 16),
    in_register_2(:high, :signed_above, 0),
    final_reject,
  )
  program.jump_if(in_register_2(:high, :signed_below, 0xffff_fffe), final_reject)
  program.jump_if(in_register_2(:low, :above, 0xffff_fffe), final_reject)
  expect "{program}" == """
    0: if r2.low > 0xfffffffe jump to 5
    1: if signed r2.high < -2 jump to 5
    2: if signed r2.high > 0 jump to 4
    3: if r2.low < 0x00000010 jump to 5
    4: accept
    5: reject
    """
}

test "a label stays with its instruction as the program grows" {
  var program = Program.accept_all()
  program.jump_if(in_register_2(:low, :above, 9), final_reject)
  checked = program.start()
  program.jump_if(in_register_2(:low, :below, 5), final_reject)
  program.jump_if(in_register_2(:high, :above, 0), checked)
  expect not program.accepts(call_with(4)) and program.accepts(call_with(0x1_0000_0004))
  expect not program.accepts(call_with(0x1_0000_000a))
}

fn at_most(limit: u32) -> Program {
  var program = Program.accept_all()
  program.jump_if(in_register_2(:low, :above, limit), final_reject)
  program
}

test "a second program takes the place of the first one's reject" {
  var program = at_most(3)
  program.or_else(at_most(9))
  expect "{program}" == """
    0: if r2.low > 0x00000003 jump to 2
    1: accept
    2: if r2.low > 0x00000009 jump to 4
    3: accept
    4: reject
    """
}

test "a ban rejects what it matches, and goes on to the program where it doesn't" {
  expect "{at_most(9).unless(at_most(3))}" == """
    0: if r2.low > 0x00000003 jump to 2
    1: reject
    2: if r2.low > 0x00000009 jump to 4
    3: accept
    4: reject
    """
}
