import extra/text_order

// Gives the same order as text_order.sort_by, of which a proof can't tell that it keeps every item.
pub fn sorted<T: Copy + Owned>(items: [T], text_of: fn(T) -> Text) -> List<T> {
  claim is_permutation(result, items)

  var keyed = items.map(item => (text_order.sort_key(text_of(item)), copy item))
  spec unsorted = keyed
  prove identical(unsorted.map(it => it.1)[..], items)
  keyed.sort_by(it => it.0[..])
  proof permutation_map(keyed, unsorted, it => it.1)
  keyed.map(it => copy it.1)
}

test "the order is text_order's, even for ties" (names: List<Text>) {
  items = (names + ["Goth 10", "goth 2", "Goth 2", "Ārija", "Goth 10"])
  var numbered = List.filled_by(items.size, i => (copy items[i], i))
  ours = sorted(numbered, it => copy it.0)
  text_order.sort_by(edit numbered, it => copy it.0)
  expect ours == numbered
}
