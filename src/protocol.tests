test "a report is read" {
  expect parse("REPORT send=2 to=0 hears=4,0,4")
    == :report(Report { demand: 2, next_hop: 0, hears: Set.of([0, 4]) })
  expect parse("REPORT send=1024 to=255 hears=-")
    == :report(Report { demand: 1024, next_hop: 255, hears: Set() })
}

test "a malformed request is refused" {
  line = each(
    "REPORT",
    "REPORT send=1 to=0",
    "REPORT to=0 send=1 hears=-",
    "REPORT send=-1 to=0 hears=-",
    "REPORT send=1025 to=0 hears=-",
    "REPORT send=99999999999999999999 to=0 hears=-",
    "REPORT send=1 to=256 hears=-",
    "REPORT send=1 to=0 hears=",
    "REPORT send=1 to=0 hears=1,,2",
    "REPORT send=1 to=0 hears=256",
    "ACK",
    "ACK -1",
    "BACK 1",
    "STATUS 1",
    "PRIORITY",
    "PRIORITY 256",
    "PRIORITY 1 2",
    "HOLD 5",
    "RESUME now",
  )
  expect parse(line) fails :bad
}

expect parse("") fails :unknown
expect parse([0xff]) fails :unknown
