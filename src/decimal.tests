fn exactly(length: Length) -> Bracket { Bracket { floor: length, ceiling: length } }

test "the ways to write a number" {
  for text in ["12.5", "+12.50", "012.5", "1.25e1", "1.2500000000000000E+01", "125e-1", ".125e2"] {
    expect parse(text) == exactly(12_500_000_000)
  }

  expect parse("-3.") == exactly(-3_000_000_000)
  expect parse("-0") == exactly(0) and parse("0e2000000000") == exactly(0)
  expect parse("999999999.999999999") == exactly(grid.input_limit - 1)
}

test "digits past the ninth place are bracketed" {
  expect parse("0.0000000015") == Bracket { floor: 1, ceiling: 2 }
  expect parse("-0.0000000015") == Bracket { floor: -2, ceiling: -1 }
  expect parse("-1e-2000000000") == Bracket { floor: -1, ceiling: 0 }
}

test "what isn't a number, or is too large, is refused" {
  for text in ["", "-", ".", "nan", "-inf", "1.2.3", "1e", "e5", "1,5", "--1", "1e9", "1e99999"] {
    expect parse(text) is none
  }
}

table Symbol | text: Str {
  zero       | "0"
  digit      | "9"
  digits     | "1234"
  point      | "."
  minus      | "-"
  e          | "e"
  colon      | ":"
  slash      | "/"
  accent     | "é"
}

fn expect_fast_reading_agrees(word: Str) {
  for line in ["{word} 1234567890123456789", "{word}\n", word] {
    var at: Size = 0, whole_at: Size = 0
    expect read(line, edit at) == parse(word)?.floor
    expect read_whole(line, edit whole_at) == word.to_int()
    expect at == word.size and whole_at == word.size
  }
}

test "fast reading agrees with plain reading on any word" (symbols: List<Symbol>) {
  expect_fast_reading_agrees(symbols.map(symbol => symbol.text).join(""))
}

test "fast reading agrees with plain reading for every count of digits" {
  for whole in 0..=10 {
    for sign in ["", "-"] {
      expect_fast_reading_agrees("{sign}{"9876543210"[..whole]}")
      for places in 0..=10 {
        expect_fast_reading_agrees("{sign}{"9876543210"[..whole]}.{"0918273645"[..places]}")
      }
    }
  }
}

fn plain_text(length: Length) -> Text {
  var text = "{length.abs() / grid.one}.{(length.abs() % grid.one).zero_pad(9)}"
  while text.ends_with("0") { _ = text.pop() }
  "{if length < 0 { "-" } else { "" }}{text.trim_suffix(".")}"
}

test "writing agrees with a plain version" (length: Length, number: i32) {
  for scale in powers_of_ten {
    for part in [length / scale, length / scale * scale] {
      expect text_of(part) == plain_text(part)
    }
  }

  var text = [u8(0); write_room]
  end = write_whole(number, edit text, 0)
  expect text[..end] == "{number}".bytes
}

test "every group of four digits is written correctly, in both halves of a word" {
  for four in 0..10_000 {
    expect text_of(four * 10 + (9999 - four) * 100_000)
      == plain_text(four * 10 + (9999 - four) * 100_000)
  }
}
