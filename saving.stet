// A walk whose steps yield bytes.
import crc
import ./gridtable { GridTable, Limit, Walk, WrongTable }
import ./save_format { write_cells, write_end, write_header }

type Stage = unstarted | under_way | finished

// `checksum` covers all the bytes that have been yielded.
pub type Save { walk: Walk, stage: Stage, checksum: u32 }

pub data SaveStep { bytes: List<u8>, cell_count: Size, buckets_read: Int, is_finished: Bool }

pub fn Save.new(map: GridTable) -> Save {
  Save { walk: map.walk(), stage: :unstarted, checksum: 0 }
}

// Takes one step of the walk, and returns the save's next bytes.
pub fn Save.step(edit self, map: GridTable, max_cells: Limit, max_buckets: Limit) -> SaveStep
    fails WrongTable {
  step = @walk.step(map, max_cells, max_buckets)
  var bytes = List<u8>()
  if @stage is :unstarted { write_header(edit bytes) }
  write_cells(edit bytes, step.cells)
  if step.is_finished and @stage is not :finished { write_end(edit bytes, @checksum) }

  @checksum = crc.crc32(@checksum, bytes)
  @stage = if step.is_finished { :finished } else { :under_way }
  SaveStep {
    bytes,
    cell_count: step.cells.size,
    buckets_read: step.buckets_read,
    is_finished: step.is_finished,
  }
}
