expect "{Share { millionths: 0 }}" == "0"
expect "{Share { millionths: 60_000_000 }}" == "60"
expect "{Share { millionths: -300_000 }}" == "-0.3"
expect "{Share { millionths: 18_000_000_000_000_000_001 }}" == "18000000000000.000001"

test "a share is read back from its text" (millionths: i128) {
  expect Share.read("{Share { millionths }}") == Share { millionths }
}

test "other text isn't taken for a share" {
  expect Share.read(each("", ".", "1.-5", "0.0000001", "1e3", "9".repeat(40))) is none
}
