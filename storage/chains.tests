import ../grid { Packed }

test "a chain is read whole, or only as far as the limit" {
  var chains = Chains.new()
  added = List.filled_by(9, i => Entry { key: Key(u64(i)), tile: :lone(u8(i), Packed(1)) })
  for entry in added { _ = chains.add(0, entry.key, entry.tile) }

  for limit in [1, 2] {
    expect chains.read(0, limit) == Reading { entries: none, buckets_read: limit }
  }

  limits: [Int?; 3] = [3, 4, none]
  for limit in limits {
    reading = chains.read(0, limit)
    expect reading.buckets_read == 3
    expect reading.entries is some(entries) and entries.sorted_by(entry => u64(entry.key)) == added
  }
}
