expect parse("air") == Mix { helium: 0, oxygen: 210, nitrogen: 790 }
expect parse("o2=210,he=350,n2=440") == Mix { helium: 350, oxygen: 210, nitrogen: 440 }
expect parse("n2=440,o2=210,he=350") == parse("o2=210,he=350,n2=440")
expect parse("he=900,o2=100") == Mix { helium: 900, oxygen: 100, nitrogen: 0 }
expect "{Mix { helium: 0, oxygen: 320, nitrogen: 680 }}" == "o2=320,n2=680"
expect "{Mix { helium: 0, oxygen: 1000, nitrogen: 0 }}" == "oxygen"

test "anything but whole, labeled parts that sum to 1000 is rejected" {
  text = each(
    "",
    "argon",
    "210/350/440",
    "o2=21,n2=79",
    "o2=210,he=350",
    "o2=210,he=350,n2=439",
    "o2=210,he=350,n2=441",
    "o2=209.5,n2=790.5",
    "o2=1100,n2=-100",
    "o2=500,o2=500",
    "o2=500,o2=1000",
    "o2=1000,",
    "o2=1000,he=",
    "o2=1000,ar=0",
    "o2=9223372036854775807,he=9223372036854775807,n2=1002",
    "o2=18446744073709552616",
  )
  expect parse(text) is none
}

test "a mix reads back as it's printed" (he: Parts, o2: Parts) {
  mix = from_parts(he, o2, 1000 - he - o2) else return
  expect parse("{mix}") == mix
}
