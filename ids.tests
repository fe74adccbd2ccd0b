test "only white space is dropped, only at the ends, and only A to Z change, for every character" {
  for code in 0..=0x10ffff {
    c = Char.of(u32(code)) else continue
    kept = if c is 'A'..='Z' { "{Char(u8(code + 32))}" } else { "{c}" }
    end = if "{c}".is_blank() { "" } else { kept }
    expect folded("{c}x{c}y{c}") == "{end}x{kept}y{end}"
  }
}

test "a run of mixed white space is dropped whole" {
  space = each("", " ", "\t\r\n", " \u{b}\u{a0} ", "\u{feff} \u{200b}\u{3000}\u{2060}")
  expect folded("{space}P 01") == "p 01" and folded("P 01{space}") == "p 01"
  expect folded(space) == ""
}
