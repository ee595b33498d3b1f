// Keeps each tile's cells in a form that suits how many it has.
import ../grid { Packed, Place, blank, cells_per_tile }
import ./blocks { Block, Blocks, bytes_per_block }
import ./lines { Line, Lines, bytes_per_line }

// What a bucket holds for a tile. A lone cell stays in the bucket itself.
pub type Tile = lone(Place, Packed) | line(Line) | block(Block)

pub type Tiles { pub readonly blocks: Blocks, lines: Lines }

pub fn Tiles.new() -> Tiles { Tiles { blocks: Blocks.new(), lines: Lines.new() } }

// Whether a tile's line or block has been given out, and not taken back.
pub spec fn Tiles.has(self, tile: Tile) -> Bool {
  match tile {
    :block(block) => @blocks.has(block)
    :line(line) => @lines.is_in_use(line)
    :lone(_, _) => true
  }
}

pub spec fn Tiles.has_a_cell(self, tile: Tile) -> Bool {
  @has(tile) and any place: Place { @get(tile, place) != blank }
}

pub spec fn share_memory(a: Tile, b: Tile) -> Bool { a == b and a is not :lone(_, _) }

// Whether a tile is still there, with the cells that it had.
pub spec fn Tiles.keeps(self, before: Tiles, tile: Tile) -> Bool {
  before.has(tile)
    and @has(tile)
    and every place: Place { @get(tile, place) == before.get(tile, place) }
}

// Whether the tile `now` is the tile `was` with one cell stored, and every other is as it was.
pub spec fn Tiles.follows_put(
  self,
  before: Tiles,
  was: Tile,
  now: Tile,
  place: Place,
  cell: Packed,
) -> Bool {
  before.has(was)
    and @has(now)
    and (every at: Place {
      @get(now, at) == if at == place { cell } else { before.get(was, at) }
    })
    and every other: Tile {
      if before.has(other) and not share_memory(other, was) {
        @keeps(before, other) and not share_memory(other, now)
      }
    }
}

// Returns a tile with no cells, which has room for one at a place, or for all of them.
pub fn Tiles.add(edit self, place: Place, is_dense: Bool) -> Tile {
  claim @has(result) and every at: Place { @get(result, at) == blank }
  claim result is :block(_) or result == :lone(place, blank)
  claim every other: Tile {
    if (old self).has(other) { @keeps(old self, other) and not share_memory(other, result) }
  }

  if is_dense { :block(@blocks.add()) } else { :lone(place, blank) }
}

pub inline fn Tiles.get(self, tile: Tile, place: Place) -> Packed {
  proved require @has(tile)

  claim never panics

  match tile {
    :block(block) => @blocks.get(block, place)
    :line(line) => @lines.at(line).get(place)
    :lone(its_place, cell) => if its_place == place { cell } else { blank }
  }
}

// Stores a cell, and returns the one that it replaced. The tile changes form if it needs more room.
pub fn Tiles.put(edit self, edit tile: Tile, place: Place, cell: Packed) -> Packed {
  proved require @has(tile) and cell != blank
  proved require if tile is :lone(its_place, its_cell) { its_place == place or its_cell != blank }

  claim result == (old self).get(old tile, place)
  claim @follows_put(old self, old tile, tile, place, cell)
  claim if old tile is :block(_) { tile == old tile }

  match tile {
    :block(block) => @blocks.put(block, place, cell)
    :lone(its_place, its_cell) if its_place == place => {
      tile = :lone(place, cell)
      its_cell
    }
    :lone(its_place, its_cell) => {
      tile = :line(@lines.add_pair([its_place, place], [its_cell, cell]))
      blank
    }
    :line(line) => {
      if @lines.put(line, place, cell) is some(replaced) { return replaced }

      block = @move_to_block(line)
      tile = :block(block)
      @blocks.put(block, place, cell)
    }
  }
}

// Does what `put` does, for a tile that's known to have a block.
pub inline fn Tiles.put_in_block(edit self, block: Block, place: Place, cell: Packed) -> Packed {
  proved require @has(:block(block))

  claim result == (old self).get(:block(block), place)
  claim @follows_put(old self, :block(block), :block(block), place, cell)

  @blocks.put(block, place, cell)
}

fn Tiles.move_to_block(edit self, full: Line) -> Block {
  proved require @has(:line(full)) and not @lines.at(full).cells.has(blank)

  claim @has(:block(result)) and not (old self).has(:block(result))
  claim every place: Place {
    @get(:block(result), place) == (old self).get(:line(full), place)
  }

  claim every other: Tile {
    if (old self).has(other) and other != :line(full) { @keeps(old self, other) }
  }

  block = @blocks.add()
  listing = @lines.at(full)
  for slot, place in listing.places {
    invariant every at: Place {
      @blocks.get(block, at) == if listing.places[..slot].has(at) { listing.get(at) } else { blank }
    }

    // Only the new block is written.
    invariant every other: Block {
      every at: Place {
        if (old @blocks).has(other) { @blocks.get(other, at) == (old @blocks).get(other, at) }
      }
    }

    _ = @blocks.put(block, place, listing.cells[slot])
  }

  @lines.release(full)
  block
}

// Calls visit with each of the tile's cells, and with any blanks that it has room for. This serves
// `GridTable.each`, which needs no order, so it reads a line just once. With `next_place`, `each`
// would search the whole line again for every cell, and its cells would come in another order.
pub fn Tiles.each_place<E>(self, tile: Tile, visit: fn(Place, Packed) fails E) fails E {
  match tile {
    :block(block) => for at in 0..cells_per_tile { visit(u8(at), @blocks.get(block, u8(at))) }
    :line(line) => @lines.each_slot(line, visit)
    :lone(place, cell) => visit(place, cell)
  }
}

// Returns the first place, at or after `from`, where a tile has a cell. This serves a walk, which
// can't use `each_place`: it has to stop partway, and go on from there after the tile has changed.
pub fn Tiles.next_place(self, tile: Tile, from: Size) -> Place? {
  proved require @has(tile)

  claim if result is some(place) { place >= from and @get(tile, place) != blank }
  claim every at: Place {
    if at >= from and @get(tile, at) != blank { result is some(place) and place <= at }
  }

  match tile {
    :block(block) => {
      for at in from..cells_per_tile {
        if @blocks.get(block, u8(at)) != blank { return u8(at) }
      }

      none
    }
    :line(line) => @lines.at(line).next_place(from)
    :lone(place, cell) => if place >= from and cell != blank { place } else { none }
  }
}

pub fn Tiles.bytes(self) -> Int {
  bytes_per_block * @blocks.size + bytes_per_line * @lines.listings.size
}
