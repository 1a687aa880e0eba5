test "a mask reads back" (bits: u32) { expect Mask.read("{Mask { bits }}") == Mask { bits } }

expect Mask.read("0xFf") == Mask { bits: 255 }
expect "{Mask { bits: 255 }}" == "0x000000ff"
expect Mask.read(each("", "0x", "ff", "0x-1", "0x+1", "0xg", " 0x1", "0x100000000")) is none
