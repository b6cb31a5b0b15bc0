import ./model

fn tones_named(name: Str) -> List<Int> {
  selected = named(name) else panic("it's a usual list")
  List
    .filled_by(tone_count, position => position)
    .filter(position => selected[position] is :listed)
    .map(position => Int(standard[position]))
}

test "the usual lists have their tones" {
  expect tones_named("51") == model.tones
  expect tones_named("50") == model.tones.filter(tone => tone != 1500)
  expect tones_named("38") == [
    670, 719, 744, 770, 797, 825, 854, 885, 915, 948, 974, 1000, 1035, 1072, 1109, 1148, 1188, 1230,
    1273, 1318, 1365, 1413, 1462, 1514, 1567, 1622, 1679, 1738, 1799, 1862, 1928, 2035, 2107, 2181,
    2257, 2336, 2418, 2503,
  ]
}

expect named(each("", "038", "+50", "51 ", "39")) is none

test "a tone's own tolerance replaces the fallback, which is only needed if a tone has none" {
  var selected: Selection = [:left_out; tone_count], expected: Choice = [none; tone_count]
  (selected[0], expected[0]) = (:own(:share(100)), 6)
  expect resolve(selected, each(none, some(Allowance.tenths(50)))) == expected

  (selected[50], expected[50]) = (:listed, 50)
  expect resolve(selected, :share(200)) == expected
  expect resolve(selected, none) is none
}
