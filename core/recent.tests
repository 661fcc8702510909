import /tests/helpers/strips { silence }

test "the latest samples are kept in order, however often the ring wraps" {
  var recent = Recent.new(), all = silence(size)
  for n in 1..3 * size {
    recent.add(i16(n))
    all.push(i16(n))
    expect recent.samples() == all.last_items(size)
  }
}
