fn capitals(text: Str) -> Text { parse(text).capitals.map(capital => "{capital}").join("") }

expect capitals("  Über d'Höchi,  spät ") == "ÜBER D'HÖCHI,  SPÄT"

expect capitals("abcdefghijklmnopqrstuvwxyz0123456789.,'-")
  == "ABCDEFGHIJKLMNOPQRSTUVWXYZ0123456789.,'-"

test "a title has 1 to 40 characters, without the spaces at its ends" {
  expect capitals(" a ") == "A"
  expect capitals("  a{" ".repeat(38)}b  ") == "A{" ".repeat(38)}B"
  expect parse(each("", "   ", "a".repeat(41), "a{" ".repeat(39)}b")) fails :bad_length
}

test "an umlaut is one character, however it's typed" {
  typed = each("äöü", "ÄÖÜ", "a\u{308}o\u{308}u\u{308}", "A\u{308}O\u{308}U\u{308}")
  expect capitals(typed.repeat(13) + "a") == "ÄÖÜ".repeat(13) + "A"
  expect parse(typed.repeat(13) + "ab") fails :bad_length
}

test "the first character that isn't allowed is named, even in a title that's too long" {
  wrong = each(
    "&",
    "\t",
    "\n",
    "\u{a0}",
    "ß",
    "ı",
    "ſ",
    "\u{212a}",
    "’",
    "é",
    "e\u{308}",
    "ä\u{308}",
    "🐄",
  )
  text = each("{wrong}", "a{wrong}", "a {wrong} b!", "a".repeat(41) + wrong)
  message = capitals(text) catch e { e.message() }
  expect message.starts_with("\"{wrong}\" can't be in a title")
}
