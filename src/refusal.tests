test "the reason is the first refusal, with all of its lines" {
  expect first_refusal("250 ok\r\n550 5.1.1 no such user\r\n554 no valid recipients\r\n")
    == "550 5.1.1 no such user"
  expect first_refusal("250-a\r\n250 b\r\n452-4.2.2 mailbox\r\n452 4.2.2 full\r\n554 no\r\n")
    == "452 4.2.2 mailbox 4.2.2 full"
  expect first_refusal("550\r\n") == "550"
  expect first_refusal("550-cut\r\n550-sho") == "550 cut sho"
}

test "there's no reason unless the relay refused" {
  answers = each("", "250 550 ok\r\n354 go on\r\n", "nonsense\r\n", "55", "600 odd\r\n")
  expect first_refusal(answers) is none
}

test "a reason is cut by characters, and has none that are unsafe" {
  expect first_refusal("550 {"é".repeat(497)}") == "550 {"é".repeat(496)}"
  expect first_refusal("550 a\u{0}b\rc\u{1b}d\u{2028}e") == "550 a b c d e"
}

test "any words give one printable line of at most 500 characters" (words: List<u8>, times: u8) {
  var heard = concat(["550-"])
  for _ in 0..times { heard.extend(words) }
  reason = Listener { heard }.reason() else panic("it begins with a refusal")
  expect reason.starts_with("550") and reason.char_count() <= 500
  expect not reason.char_list().any(char => char.is_unsafe_to_print())
}
