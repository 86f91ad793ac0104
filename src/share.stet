// An exact sum of an item's numbers, which may be too large to be a Number itself.

pub data Share { millionths: i128 }

const places = 6
const million = 1_000_000

// JSON has it as text, such as "60.5", since many readers would round a number this long.
pub Share is Shown, FromText {
  fn text(self) -> Text {
    sign = if @millionths < 0 { "-" } else { "" }
    fraction = Int(@millionths % million).abs().zero_pad(places)
    "{sign}{(@millionths / million).abs()}.{fraction}".without_trailing_zeros()
  }

  fn read(text: Str) -> Share? {
    (whole, fraction) = text.cut('.')
    digits = "{whole}{(fraction else "").pad_end(places, '0')}"
    share = Share { millionths: i128.parse(digits) catch _ { return none } }
    if share.text() == text { share } else { none }
  }
}
