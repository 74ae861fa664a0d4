test "zeroing a slot of any size clears all of it, and nothing beside it" {
  size = each(1..=70)
  var words = [u64(7); 72]
  zero_slot(edit words[1..=size])
  for at, word in words {
    expect word == if 1 <= at <= size { 0 } else { 7 }
  }
}
