import vote

fn removals_from(text: Text) -> Text { vote.text_removals(text).list().join("|") }

test removals_from {
  "a"     => ""
  "ab"    => "|b|a"
  "abcde" => "|de|ab|cde|abe|abc|bcde|acde|abde|abce|abcd"
  "é語🙂" => "|🙂|é|語🙂|é🙂|é語"
}

test "nothing can be removed from an empty text or list" {
  expect vote.text_removals("").count() == 0 and vote.list_removals(List<Int>()).count() == 0
}

test "a list loses one stretch at a time, longer ones first, and each single item" {
  items = List.filled_by(each(1..=70), at => at)
  shorter = vote.list_removals(items).list()
  for kept in shorter {
    removed = items.filter(item => not kept.has(item))
    expect kept == items[..removed[0]] + items[removed[0] + removed.size..]
  }

  expect shorter.map(kept => kept.size).is_sorted()
  expect shorter.last_items(items.size) == items.map(gone => items.filter(item => item != gone))
}

test "text loses whole characters, just as a list of them would" (text: Text) {
  expect vote.text_removals(text).map(kept => kept.char_list())
    == vote.list_removals(text.char_list()).list()
}

test "a caller's own proposals come in the order given" (inputs: List<Text>) {
  expect vote.in_order(inputs).list() == inputs
}
