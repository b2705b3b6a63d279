// Ranges for the tests that sit beside the modules.

import ./ranges { Range }

internal fn signed(low: Int, high: Int) -> Range { Range { is_signed: true, low, high } }

internal fn unsigned(low: u64, high: u64) -> Range { Range { is_signed: false, low, high } }

internal const any_int = signed(Int.min_value(), Int.max_value())
internal const any_u64 = unsigned(0, u64.max_value())
internal const any_i8 = signed(-0x80, 0x7f)
internal const any_u8 = unsigned(0, 0xff)
internal const any_u32 = unsigned(0, 0xffff_ffff)
