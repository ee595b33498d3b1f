// A table from grid coordinates to small cell records, which never pauses to rehash.
//
// It grows by linear hashing: when it's too full, an insertion splits just the next bucket in turn.

pub module

import ./grid
import ./hashing { Round, hash }
import ./storage/chains { Chains }

pub type Point = grid.Point
pub type Surface = grid.Surface
pub type Cell = grid.Cell

pub type GridTable {
  pub readonly size: Size,  // the number of cells that have a record
  seed: u64,
  round: Round,
  chains: Chains,
}

// The seed chooses the hash. It changes which cells share a bucket, and never what a lookup finds.
pub fn GridTable.new(seed: u64 = 0) -> GridTable {
  GridTable { size: 0, seed, round: Round.first(), chains: Chains.new() }
}

// Returns the last record that was stored at a point.
pub fn GridTable.get(self, point: Point) -> Cell? { @chains.get(@home(point), point) }

// Stores a record, and returns the one that it replaced.
pub fn GridTable.put(edit self, point: Point, cell: Cell) -> ignorable Cell? {
  replaced = @chains.put(@home(point), point, cell)
  if replaced is none { @size += 1 }
  replaced
}

// Calls visit once with each cell, in no particular order, and stops at the first call that fails.
// This reads the whole table, so it doesn't belong between steering decisions.
pub fn GridTable.each<E>(self, visit: fn(Point, Cell) fails E) fails E {
  for chain in 0..@round.bucket_count() {
    @chains.each_bucket(chain, bucket => {
      for slot in 0..bucket.size() { visit(bucket.points[slot], bucket.cells[slot]) }
    })
  }
}

fn GridTable.home(self, point: Point) -> Size { @round.home(hash(point, @seed)) }
