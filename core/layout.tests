test "every window of six bits occurs five times in the preamble" {
  var counts = [0; 64]
  for start in 0..preamble_bits - memory {
    var window = 0
    for bit in preamble[start..start + memory + 1] { window = 2 * window + Int(bit) }
    counts[window] += 1
  }

  expect counts == [5; 64]
}

expect not preamble[preamble_bits - memory..].has(true)

test "a block passes until any one bit is flipped" (payload: u64) {
  block = Block.of(payload)
  expect block.passes()
  expect not Block { ..block, parity: not block.parity }.passes()
  for at in 0..payload_bits {
    expect not Block { ..block, payload: payload ^ (u64(1) << at) }.passes()
  }
}

test "scrambling twice changes nothing" (payload: u64, number: Size) {
  expect scramble(scramble(payload, number), number) == payload
}

// These are SplitMix64's outputs from seed 0, out to the last block that a strip can have. Changing
// them would spoil strips already written.
test scramble {
  0, 0             => 0xe220_a839_7b1d_cdaf
  0, 1             => 0x6e78_9e6a_a1b9_65f4
  0, 255           => 0x5a58_32bb_47bc_f19e
  0, 256           => 0xcbdc_6d34_b7c7_534d
  0, 65_536        => 0xa553_5d75_dd6e_7a02
  0, 1 << 32       => 0x4609_3cf9_861e_c2e4
  0, (1 << 56) - 1 => 0x644f_774c_7839_40ab
}

test "a flip can reach the parity bit" {
  blank = Block { payload: 0, parity: false }
  expect blank.flipped(0b1, 64) == Block { payload: 0, parity: true }
  expect blank.flipped(0b1_1011, 60).last_bits() == 0b1_1011
  expect blank.flipped(0b111, 61) == Block { payload: 0b111 << 61, parity: false }
}
