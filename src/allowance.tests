test "a percentage has up to two places" {
  expect parse("0%") == :share(0) and parse("1%") == :share(100)
  expect parse("1.6%") == :share(160) and parse("1.06%") == :share(106)
  expect parse("100%") == :share(10_000) and parse("000000000000000000000100.00%") == :share(10_000)
}

test "every share can be written" {
  for share in 0..=10_000 {
    expect parse("{share / 100}.{(share % 100).zero_pad(2)}%") == :share(Share(share))
  }
}

test "tenths are read as any integer is" {
  expect parse(each("5", "005", "+5")) == :tenths(5) and parse("-0") == :tenths(0)
  expect parse("9223372036854775807") == :tenths(Int.max_value())
}

test "other forms are refused" {
  for text in ["", "%", ".5%", "1.%", "0.125%", "1.000%", "1.2.3%", "1.x%", "1,5%", "1%%", "%1"] {
    expect parse(text) fails :malformed
  }

  expect parse(each("+1%", "-0%", "1.+5%", "1 %", " 1%", "1% ", "1.5", "1e1", "+")) fails :malformed
  expect parse(each("100.01%", "101%", "18446744073709551617%")) fails :out_of_range
  expect parse(each("9223372036854775808", "-99999999999999999999")) fails :out_of_range
  expect parse("-1") fails :negative
}

test "a share is of the tone, and is never rounded up" {
  expect parse("1%").for_tone(1000) == 10 and parse("1%").for_tone(885) == 8
  expect parse("1%").for_tone(1799) == 17 and parse("0.03%").for_tone(2541) == 0
  expect parse("100%").for_tone(2541) == 2541 and parse("7").for_tone(2541) == 7
}
