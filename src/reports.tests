test "a mask reads back" (bits: u32) { expect Mask.read("{Mask { bits }}") == Mask { bits } }

expect Mask.read("0xFf") == Mask { bits: 255 }
expect "{Mask { bits: 255 }}" == "0x000000ff"
expect Mask.read(each("", "0x", "ff", "0x-1", "0x+1", "0xg", " 0x1", "0x100000000")) is none

type Padding = Int where 0 <= it <= 70

test "a rejection has the first 64 characters of an unknown name" (
  filler: Char,
  padding: Padding,
  ending: Text,
) {
  name = "{filler}".repeat(padding) + ending
  (part, report) = each(
    ("leaves", Report { leaves: Map.of_pairs([(name, Mask { bits: 0 })]) }),
    ("limits", Report { leaves: Map(), limits: Map.of_pairs([(name, u32(0))]) }),
  )

  expect report.to_cpu(Catalog {}) fails rejection
    and error.field_of(rejection.to_error()).char_list()
      == "{part}.".char_list() + name.char_list().first_items(64)
}
