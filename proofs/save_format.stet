// What a save's bytes mean, written from README.md and apart from the code that writes and reads
// them.
part of save_format

// The sizes in bytes that README.md states. Claims use these and never the code's constants, since
// a mistake in one of those would change a claim along with its code, and leave it true.
pub const stated_header = 9   // "GRIDSAVE" and the version
const stated_run_header = 10  // a count of cells, an x and a y
const stated_record = 4
const stated_end = 6  // a count of zero, and the checksum

// At worst, each cell has a run to itself.
pub const stated_most_per_cell = stated_run_header + stated_record
pub const stated_empty_save = stated_header + stated_end

spec fn number_at(bytes: [u8], at: Int) -> u32 {
  if at < 0 or at + 4 > bytes.size { return 0 }
  u32(
    Int(bytes[at])
      + 256 * Int(bytes[at + 1])
      + 65_536 * Int(bytes[at + 2])
      + 16_777_216 * Int(bytes[at + 3])
  )
}

spec fn record_of(cell: Cell) -> Int {
  Int(cell.surface) + 256 * Int(cell.dirt) + 65_536 * Int(cell.visits)
}

spec fn count_of(run: [u8]) -> Int {
  if run.size < 2 { 0 } else { Int(run[0]) + 256 * Int(run[1]) }
}

spec fn first_point_of(run: [u8]) -> Point {
  Point { x: i32.wrap(number_at(run, 2)), y: i32.wrap(number_at(run, 6)) }
}

// The size of the whole run that some bytes begin with, or 0 if there's none.
spec fn run_size(bytes: [u8]) -> Int {
  size = stated_run_header + stated_record * count_of(bytes)
  if count_of(bytes) > 0 and size <= bytes.size { size } else { 0 }
}

spec fn run_has(run: [u8], located: Located) -> Bool {
  opaque

  first = first_point_of(run)
  number = Int(place_of(located.point)) - Int(place_of(first))
  key_of(located.point) == key_of(first)
    and 0 <= number < count_of(run)
    and number_at(run, stated_run_header + stated_record * number) == record_of(located.cell)
}

pub spec fn are_runs(bytes: [u8]) -> Bool {
  decreases bytes.size

  bytes.size == 0 or (run_size(bytes) > 0 and are_runs(bytes[run_size(bytes)..]))
}

// How many times some runs give a record for a point.
pub spec fn times_saved(runs: [u8], located: Located) -> Int {
  decreases runs.size

  size = run_size(runs)
  if size == 0 { return 0 }
  Int(run_has(runs[..size], located)) + times_saved(runs[size..], located)
}

// What's between a save's header and its end mark.
pub spec fn runs_of(save: [u8]) -> [u8] {
  if save.size < stated_empty_save { [] } else { save[stated_header..save.size - stated_end] }
}

// Whether some bytes end with the CRC-32 of the rest.
pub spec fn is_sealed(save: [u8]) -> Bool {
  save.size >= 4 and number_at(save, save.size - 4) == crc.crc32_of(0, save[..save.size - 4])
}

pub proof fn a_changed_byte_breaks_the_seal(save: [u8], at: Size, byte: u8) {
  require is_sealed(save), at < save.size, byte != save[at]

  claim not is_sealed(save.with_item_at(at, byte))

  end = save.size - 4
  if at < end { crc.crc32_shows_change(0, save[..end], at, byte) }
}

pub proof fn runs_join(first: [u8], second: [u8]) {
  require are_runs(first), are_runs(second)

  claim are_runs(first + second)
  claim every located: Located {
    times_saved(first + second, located)
      == times_saved(first, located) + times_saved(second, located)
  }

  decreases first.size

  if first.size > 0 {
    size = run_size(first)
    runs_join(first[size..], second)
  }
}

// Whether some bytes are runs with just these cells.
pub spec fn gives(runs: [u8], cells: [Located]) -> Bool {
  are_runs(runs)
    and every located: Located { times_saved(runs, located) == times_listed(cells, located) }
}

pub spec fn has_added(before: [u8], after: [u8], cells: [Located]) -> Bool {
  before.size <= after.size
    and after[..before.size] == before
    and gives(after[before.size..], cells)
}

proof fn additions_join(start: [u8], middle: [u8], end: [u8], first: [Located], second: [Located]) {
  require has_added(start, middle, first), has_added(middle, end, second)

  claim has_added(start, end, first + second)

  runs_join(middle[start.size..], end[middle.size..])
}

proof fn one_run(run: [u8]) {
  require run_size(run) == run.size, run.size > 0

  claim are_runs(run)
  claim every located: Located { times_saved(run, located) == Int(run_has(run, located)) }
}

// Whether these cells are at consecutive places of one tile.
spec fn is_a_run(cells: [Located]) -> Bool {
  cells.size > 0 and every i, located in cells {
    key_of(located.point) == key_of(cells[0].point)
      and Int(place_of(located.point)) == Int(place_of(cells[0].point)) + i
  }
}

proof fn a_run_has_its_cells(run: [u8], cells: [Located], located: Located) {
  require is_a_run(cells), count_of(run) == cells.size, first_point_of(run) == cells[0].point
  require every i, each in cells {
    number_at(run, stated_run_header + stated_record * i) == record_of(each.cell)
  }

  claim Int(run_has(run, located)) == times_listed(cells, located)

  grid.no_other_point_has_its_place(located.point)
  unfold run_has(run, located)
}

// Whether a run that has been found gives a record for a point, among its first cells.
pub spec fn Run.has_below(self, end: Int, bytes: [u8], located: Located) -> Bool {
  opaque

  number = Int(place_of(located.point)) - Int(@first_place)
  key_of(located.point) == @key
    and 0 <= number < end
    and number_at(bytes, @records_at + stated_record * number) == record_of(located.cell)
}

pub spec fn times_found(runs: [Run], bytes: [u8], located: Located) -> Int {
  runs.count(run => run.has_below(run.count, bytes, located))
}

pub spec fn Run.fits(self, bytes: [u8]) -> Bool {
  is_corner(@key)
    and Int(@first_place) + @count <= 256
    and @records_at + stated_record * Int(@count) <= bytes.size
}
