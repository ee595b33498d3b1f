// A walk whose steps yield bytes.
import crc
import ./gridtable { GridTable, Limit, Located, Point, Walk, WrongTable }
import ./save_format {
  gives, runs_of, stated_empty_save, stated_header, stated_most_per_cell, write_cells, write_end,
  write_header,
}
import ./storage/bucket { Bucket }

type Stage = unstarted | under_way | finished

pub type Save {
  pub readonly walk: Walk,
  stage: Stage,
  checksum: u32,                                 // of all the bytes that have been yielded
  pub readonly cells: ProofOnly<List<Located>>,  // all that the walk has handed over
  pub readonly yielded: ProofOnly<List<u8>>,
}
  claim match @stage {
    :unstarted => @yielded.size == 0 and @cells.size == 0
    :under_way => @yielded.size >= stated_header and gives(@yielded[stated_header..], @cells)
    :finished => @walk.has_finished() and gives(runs_of(@yielded), @cells)
  }
  // The sizes are README.md's and not the code's, as proofs/save_format.stet explains.
  claim @yielded.size
    <= stated_most_per_cell * @cells.size
      + if @stage is :finished { stated_empty_save } else { stated_header }

pub data SaveStep { bytes: List<u8>, cell_count: Size, buckets_read: Int, is_finished: Bool }

pub fn Save.new(map: GridTable) -> Save {
  claim result.walk == map.walk() and result.cells.size == 0 and result.yielded.size == 0
  claim never allocates

  Save {
    walk: map.walk(),
    stage: :unstarted,
    checksum: 0,
    cells: proof_only([]),
    yielded: proof_only([]),
  }
}

// Takes one step of the walk, and returns the save's next bytes.
pub fn Save.step(edit self, map: GridTable, max_cells: Limit, max_buckets: Limit) -> SaveStep
    fails WrongTable {
  // It has its walk's promises, and once it has finished, its bytes give just the cells that came.
  claim fails == not (old @walk).is_for(map)
  claim if fails { identical(self, old self) }
  claim if succeeds {
    @cells.size == old @cells.size + result.cell_count
      and @cells == old @cells + @cells[old @cells.size..]
      and @walk.has_handed_over(old @walk, map, @cells[old @cells.size..])
      and @walk.is_for(map)
      and @yielded == old @yielded + result.bytes
  }

  claim if succeeds and result.is_finished {
    @walk.has_finished() and gives(runs_of(@yielded), @cells)
  }

  claim every point: Point {
    if (old @walk).has_passed(point) { @walk.has_passed(point) }
  }

  claim if succeeds { result.is_finished == @walk.has_finished() }
  claim if succeeds and not result.is_finished {
    @walk.has_moved_on(old @walk, map, result.cell_count)
      and (result.cell_count == max_cells or result.buckets_read >= max_buckets)
  }

  claim if succeeds { result.cell_count <= max_cells }
  claim if succeeds { result.buckets_read <= max(max_buckets, map.most_touched) }
  claim if succeeds { result.buckets_read == Bucket.list_entries.calls.size }
  claim before Walk.step(_, _, cells, buckets) { cells == max_cells and buckets == max_buckets }
  claim Walk.step.calls.size == 1
  claim terminates

  step = @walk.step(map, max_cells, max_buckets)
  var bytes = List<u8>()
  if @stage is :unstarted { write_header(edit bytes) }
  spec header = bytes
  write_cells(edit bytes, step.cells)
  spec runs = bytes[header.size..]
  if step.is_finished and @stage is not :finished { write_end(edit bytes, @checksum) }

  @cells = proof_only(@cells + step.cells)
  @yielded = proof_only(@yielded + bytes)
  proof {
    if @stage is :under_way { save_format.runs_join((old @yielded)[stated_header..], runs) }
  }

  @checksum = crc.crc32(@checksum, bytes)
  @stage = if step.is_finished { :finished } else { :under_way }
  SaveStep {
    bytes,
    cell_count: step.cells.size,
    buckets_read: step.buckets_read,
    is_finished: step.is_finished,
  }
}
