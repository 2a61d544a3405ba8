// A name's type has refused a blank one, so trimming a name leaves a name.
test "trimming only removes what's blank" {
  for code in 0..=0x10ffff {
    text: Text = "{Char.of(u32(code)) else continue}"
    expect text.is_blank() or unicode.trim(text) == text
  }
}
