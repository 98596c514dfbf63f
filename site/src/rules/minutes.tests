expect [0, 5, 450, 3600, -65].map(show) == ["0:00", "0:05", "7:30", "60:00", "−1:05"]
expect [30, 60, 450].map(spell) == ["30 s", "1 min", "7 min 30 s"]
expect parse(" 7 ") == 420

test "a time that could be misread is refused" {
  expect parse(
    each("", "7.30", "7:3", "7:60", "7:", ":30", "-1", "1:00:00", "99999999999999999999")
  ) is none
}

test "a time reads back as it's shown" (seconds: u16) {
  expect parse(show(seconds)) == Int(seconds)
}
