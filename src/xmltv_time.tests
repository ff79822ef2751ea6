fn utc(text: Str) -> Text? { parse(text).map(stamp => time.format(stamp.moment)) }

expect utc("20270518193015 -0400") == "2027-05-18T23:30:15.000Z"
expect utc("20270518003000+0530") == "2027-05-17T19:00:00.000Z"
expect utc("202705181930") == "2027-05-18T19:30:00.000Z"
expect utc("202705 UTC") == "2027-05-01T00:00:00.000Z"

test "a time that's malformed or doesn't exist is refused" {
  expect parse(each("", "tonight", "2027051", "20270229", "2027051824", "202705181930001")) is none
  expect parse("20270518193000 " + each("BST", "0400", "-04", "+2400", "+0060", "+-400", "+é00"))
    is none
}

test "any text is read or refused without a panic" (text: Text) {
  _ = parse(each("", "2027", "20270518193000 +") + text)
}

test "a time is described in the zone that it was written in" {
  Stamp { moment, offset } = parse("202705182230 -0330") else panic("that's a time")
  expect describe(moment, none, offset) == "Tue 2027-05-18 22:30 -0330"
  expect describe(moment, moment + 2h, offset) == "Tue 2027-05-18 22:30 to 00:30 -0330"
  expect describe(moment, moment + 24h, 0s) == "Wed 2027-05-19 02:00 to Thu 2027-05-20 02:00 +0000"
}

test "a time is written in full, in its own zone" {
  text = each("20270518193015 -0330", "00000101000000 +2359", "99991231235959 -2359")
  expect format(parse(text) else panic("it's a time")) == text
  expect format(parse("2027 GMT") else panic("it's a time")) == "20270101000000 +0000"
}
