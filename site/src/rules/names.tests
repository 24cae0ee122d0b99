test "case, spaces at either end and every invisible character make no difference in a letter" {
  for code in 0..=0x10ffff {
    char = Char.of(code) else continue
    is_invisible = unicode.is_default_ignorable(char)
    expect looks_blank("{char}") == (is_invisible or "{char}".is_blank())
    if not is_invisible { continue }
    expect looks_blank(" {char}\u{a0}{char}")
    expect as_read("{char} CA{char}FE{char}\u{301}\u{a0}{char}") == as_read("Café")
  }
}

test "anything that can be seen does" {
  expect as_read(each("Web hooks", "Webhook", "Wébhooks", "Webho0ks")) != as_read("Webhooks")
  expect not looks_blank("\u{200b}.")
}
