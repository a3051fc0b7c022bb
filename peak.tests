test "a map is trimmed each time that it falls to a quarter, until it's small" {
  var map = Map.of(List.filled_by(1000, key => key), key => (key, key))
  var peak = Peak.new(), trimmed_at = List<Int>()
  for key in 0..1000 {
    map.swap_remove(key)
    if trim(edit map, edit peak) { trimmed_at.push(map.size) }
  }

  expect trimmed_at == [250, 62, 15, 3]
}

test "a map whose size goes up and down a little isn't trimmed again and again" {
  size = each(0, 1, 8, 64)
  var map = Map.of(List.filled_by(size, key => key), key => (key, key)), peak = Peak.new()
  for _ in 0..100 {
    map[-1] = 0
    map.swap_remove(-1)
    expect not trim(edit map, edit peak)
  }
}
