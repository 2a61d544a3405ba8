import ./helpers/characters { blanks, dashes, unseen }

test "both forms are the same ISBN, whatever the hyphens and spaces" {
  typed = each("0-14-143958-0", "0141439580", "978-0-14-143958-7", " 978 0\u{a0}14‑143958–7 ")
  expect parse(typed) == 9780141439587
}

test "every dash and everything invisible is ignored, wherever it is" {
  for c in dashes() + blanks() + unseen() {
    expect parse("{c}978{c}0{c}14{c}143958{c}7{c}") == 9780141439587
    expect parse("{c}978{c}0{c}14{c}143958{c}8{c}") is none
  }
}

expect parse(each("080442957x", "080442957X")) == 9780804429573
expect parse("979-10-90636-07-1") == 9791090636071

test "anything else is refused" {
  expect parse(each("", "-", "014143958", "01414395800", "97801414395870")) is none
  expect parse(each("9780141439588", "0141439581", "ISBN 0141439580", "9.78014E+12")) is none

  // Each of these adds up, but has the wrong prefix or an X where a digit belongs.
  expect parse(each("9770141439588", "0000141439585", "X000000026", "978X000000002")) is none
}

type Digit = Int where 0 <= it <= 9

test "just one check digit fits each form, and both give the same ISBN" (body: [Digit; 9]) {
  nine = body.map(digit => "{digit}").join("")
  checks = "0 1 2 3 4 5 6 7 8 9 X".words().list()
  short = checks.filter_map(check => parse("{nine}{check}"))
  expect short.size == 1 and "{short[0]}".starts_with("978{nine}")
  expect checks.filter_map(check => parse("978{nine}{check}")) == short
}
