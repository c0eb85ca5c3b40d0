// Every word of up to this many of the characters, including the empty one.
fn words_of(characters: Str, max_size: Int) -> List<Text> {
  if max_size == 0 { return [""] }
  shorter = words_of(characters, max_size - 1)
  var words: List<Text> = [""]
  for first in characters.chars { words.append(shorter.map(rest => "{first}{rest}")) }
  words
}

test "an amount is digits with up to two decimal places, and nothing else is one" {
  var cents = Map<Text, Int>()
  for whole in words_of("07", 6) {
    for places in words_of("07", 2) {
      if whole.is_empty() and places.is_empty() { continue }
      value = "{whole}{places.pad_end(2, '0')}".to_int() else panic("those are digits")
      cents["{whole}.{places}"] = value
      if places.is_empty() { cents[whole] = value }
    }
  }

  expect words_of("07.,+-e", 6).first_where(word => parse(word) != cents.get(word)) is none
}
