test "a length is read in its own unit, or else in the usual one" {
  expect parse(each("12.4", "12,4", "12.4m", " 12.40 M", "1240 cm", "12400mm"), :meters) == 12_400
  expect parse(each("35", "0.35 m", ".35m"), :centimeters) == 350
}

test "what isn't a length on a tape is refused" {
  expect parse(each("", "m", ".", "-1", "1e3", "NaN", "1?.5", "1.2.3", "3 ft"), :meters) is none
  expect parse(each("1000.001", "99999999999999999999999"), :meters) is none
}

test "a length shows no more places than it needs" {
  expect [0, 12_400, 12_450, -500].map(in_meters) == ["0.0 m", "12.4 m", "12.45 m", "-0.5 m"]
  expect [1000, 355].map(in_centimeters) == ["100 cm", "35.5 cm"]
}

test "a length reads back as it's shown" (length: Length) {
  expect parse(in_meters(length), :centimeters) == length
  expect parse(in_centimeters(length), :meters) == length
}

test "a length is rounded to a tenth of a meter, and never to minus zero" {
  expect [-650, -49, 49, 50, 16_449].map(it => in_meters(to_nearest_tenth(it)))
    == ["-0.7 m", "0.0 m", "0.0 m", "0.1 m", "16.4 m"]
}
