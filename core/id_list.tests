type Action = push(u8) | remove(u8) | tidy | pass_holes(u8)

test "an id list agrees with a Map" (actions: List<Action>) {
  var list = IdList<Text>.new(), plain = Map<Size, Text>(), last: Size = 0
  for action in actions {
    match action {
      :push(gap) => {
        last += 1 + gap % 3 / 2
        list.push(last, "{last}")
        plain[last] = "{last}"
      }
      :remove(pick) => expect list.remove(pick % (last + 2)) == plain.swap_remove(pick % (last + 2))
      :pass_holes(count) => list.note_holes_passed(count)
      :tidy => {
        list.tidy()
        expect list.items.size <= 2 * list.size
      }
    }

    expect list.size == plain.size and list.keys() == plain.keys().sorted()
    for id in 0..last + 2 { expect list.get(id) == plain.get(id) }
    expect list.first_key() == plain.keys().min()
    for id, _ in plain {
      expect list.key_after(id) == plain.keys().filter(it => it > id).min()
    }
  }
}
