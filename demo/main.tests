test "the good sample has its value" {
  expect run(new_parser(), good_sample) == "Dear Ada,\n\tyour \{hot} tea is in C:\\kitchen ☕"
}

test "each mistake in the bad sample is shown at its line and column" {
  expect run(new_parser(), bad_sample).lines() == [
    "2:12: unknown name: 'gest'",
    `2:18: unknown escape: '\q'`,
    "3:1: this line doesn't start with the closing quote's indentation: '  '",
    `3:11: this escape is incomplete: '\x4'`,
    `3:26: this escape's number isn't a Unicode character: '\u{d800}'`,
  ]
}

test "a string with no end is explained" {
  expect run(new_parser(), `"${guest"`) == `what opens at byte 8 has no closing "`
  expect run(new_parser(), `"${guest)"`) == "expected } before the bracket at byte 8"
}
