test "each unit, with and without a fraction" {
  expect parse("7ns") == 7 and parse("7us") == 7_000
  expect parse("7ms") == 7_000_000 and parse("7s") == 7_000_000_000
  expect parse("1.5us") == 1_500 and parse("0.000000001s") == 1
  expect parse("2.000000000000000000000000ns") == 2
}

test "what isn't an exact time is refused" {
  expect parse(each("", "5", "s", "ms", "-1ms", "+1ms", "1.ms", ".5ms", "1.2.3s", "1 ms")) is none
  expect parse(each("1m", "1ks", "1e3us", "1.x5s", "1.5ns", "0.0001us")) is none
}

test "the largest time" {
  expect parse("9223372036.854775807s") == Int.max_value()
  expect parse(each("9223372036.854775808s", "9223372037s", "9223372036854775808ns")) is none
}

test "how times are written" {
  expect text(0) == "0ns" and text(999) == "999ns" and text(1_000) == "1us"
  expect text(1_050_000) == "1.05ms" and text(60_000_000_001) == "60.000000001s"
  expect timestamp(12_045_000) == "0.012045000s"
}

test "a time that's written reads back exactly" (time: Nanos) {
  expect parse(text(time)) == time and parse(timestamp(time)) == time
}
