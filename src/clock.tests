expect parse("8:05") == 485
expect parse("25:30") == 1530
expect parse("00:00") == 0 and parse("99:59") == 5999
expect format_tick(tick_of(485) + ticks_per_minute - 1) == "08:05"

test "what isn't a time is refused" {
  expect parse(each("", "8", ":05", "8:5", "08:60", "100:00", "-1:00", "08:05:00", " 8:05")) is none
}

test "a time reads back as it was printed" (minute: Minute) {
  expect parse(format(minute)) == minute
}
