// A table from grid coordinates to small cell records, which never pauses to rehash.
//
// It grows by linear hashing: when it's too full, an insertion splits just the next bucket in turn.

pub module

import ./grid
import ./hashing { Round, hash }
import ./storage/chains { Chains }

pub type Point = grid.Point
pub type Surface = grid.Surface
pub type Cell = grid.Cell

// The table is too full when it has more cells than this for each bucket, not counting overflow
// buckets. A bucket holds five, but the last to be split in a round get twice the average.
const max_load = 3

pub type GridTable {
  pub readonly size: Size,  // the number of cells that have a record
  seed: u64,
  round: Round,
  chains: Chains,
}
  claim @chains.heads.size == @round.bucket_count()
  claim @size <= max_load * @chains.heads.size

// The seed chooses the hash. It changes which cells share a bucket, and never what a lookup finds.
pub fn GridTable.new(seed: u64 = 0) -> GridTable {
  GridTable { size: 0, seed, round: Round.first(), chains: Chains.new() }
}

// Returns the last record that was stored at a point.
pub fn GridTable.get(self, point: Point) -> Cell? { @chains.get(@home(point), point) }

// Stores a record, and returns the one that it replaced.
pub fn GridTable.put(edit self, point: Point, cell: Cell) -> ignorable Cell? {
  claim Chains.split.calls.size <= 1
  claim (old self).bucket_count() <= @bucket_count() <= (old self).bucket_count() + 1
  claim (@bucket_count() > (old self).bucket_count())
    == (@size > max_load * (old self).bucket_count())
  claim @size == old @size + Int(result is none)

  replaced = @chains.put(@home(point), point, cell)
  if replaced is none {
    @size += 1
    if @size > max_load * @round.bucket_count() {
      @chains.split(@round.next_to_split, stored => @round.moves(hash(stored, @seed)))
      @round = @round.after_split()
    }
  }

  replaced
}

// Returns the number of buckets, apart from overflow buckets. It starts at 1, and a split adds 1.
pub fn GridTable.bucket_count(self) -> Size { @chains.heads.size }

// Calls visit once with each cell, in no particular order, and stops at the first call that fails.
// This reads the whole table, so it doesn't belong between steering decisions.
pub fn GridTable.each<E>(self, visit: fn(Point, Cell) fails E) fails E {
  for chain in 0..@bucket_count() {
    @chains.each_bucket(chain, bucket => {
      for slot in 0..bucket.size() { visit(bucket.points[slot], bucket.cells[slot]) }
    })
  }
}

fn GridTable.home(self, point: Point) -> Size { @round.home(hash(point, @seed)) }
