import ./decimal

const characters = ["0", "7", "9", ".", "-", "+", "e", "/", ":", " ", "\n", "é"]

fn last_bytes(text: [u8]) -> List<u8> { copy concat(["9 1.5 -2", text]).last_items(8) }

fn expect_plain_length(word: Str) {
  var fields = Fields {}, lengths: [Length; lot_size] = [0; lot_size]
  fields.positions[0][..8].copy_from(last_bytes(word))
  (fields.initials[0][0], fields.ends[2][0]) = (word.get(0) else ' ', u8(word.size + 1))
  is_read = fields.read_lengths(0, edit lengths) & 1 == 0
  digits = word.trim_prefix("-").bytes.replace_first(".", "")
  expect is_read == (1 <= digits.size <= 7 and digits.all(byte => byte.is_digit()))
  if is_read { expect lengths[0] == decimal.parse(word)?.floor }
}

test "a number is read as the plain parser reads it, or not at all" (choices: List<u8>) {
  expect_plain_length(choices.first_items(10).map(n => "{characters[n % 12]}").join(""))
}

test "every place for the point, with any one character changed" {
  for size in 0..=9 {
    for point in 0..=size {
      word = "{"918273645"[..point]}.{"918273645"[point..size]}"
      for at in 0..word.size {
        for character in characters {
          expect_plain_length("{word[..at]}{character}{word[at + 1..]}")
        }
      }
    }
  }
}

test "an id's card is the one that its line leads to" {
  for id in ["0", "7", "100000", "12345678", "123456789", "-5", "+012", "-99999999"] {
    var fields = Fields {}
    fields.ids[..8].copy_from(last_bytes(id))
    fields.ends[0][0] = u8(id.size)
    expect fields.guess_ids()[0] == guess_for(id)
  }
}
