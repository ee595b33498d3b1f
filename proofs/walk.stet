// Why a chain's tiles, once they're sorted, have just the cells of its span and in the walk's
// order.
part of gridtable

spec fn GridTable.has_chain(self, chain: Size, entries: [Entry]) -> Bool {
  opaque

  chain < @bucket_count()
    and every entry: Entry { copies_in(entries, entry) == @chains.copies(chain, entry) }
}

spec fn GridTable.are_in_order(self, entries: [Entry]) -> Bool {
  every j in 0..entries.size {
    every i in 0..j {
      start_of_tile(entries[i].key, @salt) < start_of_tile(entries[j].key, @salt)
    }
  }
}

// Whether a cell is one of these tiles', and isn't before the cursor.
spec fn GridTable.is_due(self, located: Located, from: Cursor, entries: [Entry]) -> Bool {
  opaque

  @holds(located)
    and from <= cursor_of(located.point, @salt)
    and any entry in entries { entry.key == key_of(located.point) }
}

proof fn a_chain_has_each_of_its_tiles_once(map: GridTable, chain: Size, entries: [Entry]) {
  require map.has_chain(chain, entries)

  claim every entry in entries {
    map.index.get(entry.key) == entry.tile and map.home(entry.key) == chain
  }

  claim every key: Key {
    if map.index.get(key) is some(tile) and map.home(key) == chain {
      entries.has(Entry { key, tile })
    }
  }

  claim every j in 0..entries.size {
    every i in 0..j { entries[i].key != entries[j].key }
  }
}

proof fn one_more_tile(map: GridTable, from: Cursor, entries: [Entry], i: Size) {
  require i < entries.size, map.are_in_order(entries)

  claim every located: Located {
    is_in_tile = map.holds(located)
      and key_of(located.point) == entries[i].key
      and from <= cursor_at(entries[i].key, place_of(located.point), map.salt)
    Int(map.is_due(located, from, entries[..i + 1]))
      == Int(map.is_due(located, from, entries[..i])) + Int(is_in_tile)
  }
}

proof fn a_chain_is_due_up_to_its_last_rank(map: GridTable, from: Cursor, entries: [Entry]) {
  spec span = span_of(map.round, from.rank)

  require map.has_chain(span.chain, entries)

  claim every located: Located {
    cursor = cursor_of(located.point, map.salt)
    map.is_due(located, from, entries)
      == (map.holds(located) and from <= cursor and cursor.rank <= span.last_rank)
  } by {
    key = key_of(located.point)
    a_chain_has_each_of_its_tiles_once(map, span.chain, entries)
    prove if map.holds(located) { map.index.get(key) is not none }
    prove if map.holds(located) {
      (any entry in entries { entry.key == key }) == (map.home(key) == span.chain)
    }
  }
}

proof fn earlier_tiles_come_first(map: GridTable, from: Cursor, entries: [Entry], i: Size) {
  spec span = span_of(map.round, from.rank)

  require map.has_chain(span.chain, entries), map.are_in_order(entries), i < entries.size
  require from <= end_of_tile(entries[i].key, map.salt)

  claim every located: Located {
    cursor = cursor_of(located.point, map.salt)
    map.is_due(located, from, entries[..i])
      == (map.holds(located) and from <= cursor < start_of_tile(entries[i].key, map.salt))
  } by {
    a_chain_has_each_of_its_tiles_once(map, span.chain, entries)
    prove start_of_tile(entries[i].key, map.salt).rank <= span.last_rank
    a_chain_is_due_up_to_its_last_rank(map, from, entries)
    key = key_of(located.point)
    cursor = cursor_of(located.point, map.salt)
    start = start_of_tile(entries[i].key, map.salt)
    prove (cursor < start) == (start_of_tile(key, map.salt) < start)
    prove if map.is_due(located, from, entries[..i]) { cursor < start }
  }
}
