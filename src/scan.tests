test "each line gives one result, whatever its ending" {
  expect parse("") == []
  expect parse(each("885\n1514\n", "885\r\n1514\r\n", "885\n1514"))
    == [:reading(885), :reading(1514)]
  expect parse("\n885\n\n") == [:invalid, :reading(885), :invalid]
}

test "a reading may be padded" {
  expect parse(each(" 885", "885\t ", "0885", "0000000000000000000000885")) == [:reading(885)]
}

test "the supported range is 0 to 3000" {
  expect parse("0\n3000") == [:reading(0), :reading(3000)]

  // The last three would be 885 if they wrapped at 16, 32 or 64 bits.
  expect parse(each("3001", "66421", "4294968181", "18446744073709552501")) == [:out_of_range]
}

test "anything but a whole number is invalid" {
  expect parse(each(" ", "88.5", "-885", "+885", "8 85", "885 Hz", "1O35", "885\r915", "٨٨٥"))
    == [:invalid]
}
