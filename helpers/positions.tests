// Finds which buckets a chain has, and which a change wrote, without asking the table.
import ../storage/bucket { Bucket }
import ../storage/chains { Chains }
import ../storage/segments { Segments }

pub type Position = head(Int) | spill(Int)

pub fn positions_in(chains: Chains, chain: Size) -> Set<Position> {
  var positions = Set<Position>(), next = chains.heads.at(chain).next()
  positions.add(:head(chain))
  while next is some(link) {
    positions.add(:spill(link))
    next = chains.overflow.at(link).next()
  }

  positions
}

// Finds what a change wrote by comparing all of the buckets.
pub fn positions_written(before: Chains, after: Chains) -> Set<Position> {
  heads = changed_or_new(before.heads, after.heads)
  spills = changed_or_new(before.overflow.buckets, after.overflow.buckets)
  Set.of(heads.map(i => Position.head(i)) + spills.map(i => Position.spill(i)))
}

fn changed_or_new(before: Segments<Bucket>, after: Segments<Bucket>) -> List<Int> {
  List.filled_by(after.size, i => i).filter(i => i >= before.size or before.at(i) != after.at(i))
}
