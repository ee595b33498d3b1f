// Counts the buckets that a change has touched, by comparing the chains before and after it. This
// is only for proofs, and shares nothing with the code that works out `most_touched`.
import ../storage/bucket { Bucket, Link }
import ../storage/chains { Chains }
import ../storage/segments { Segments }

// Counts each bucket that's new, or differs, or was in one of two chains, which may be the same.
pub spec fn buckets_touched(before: Chains, after: Chains, own: Int, split: Int) -> Int {
  opaque

  heads = range_list(0, after.heads.size)
    .count(chain => is_head_touched(before, after, own, split, chain))
  spills = range_list(0, after.overflow.buckets.size)
    .count(link => is_spill_touched(before, after, own, split, link))
  heads + spills
}

spec fn is_head_touched(before: Chains, after: Chains, own: Int, split: Int, chain: Int) -> Bool {
  chain == own or chain == split or is_written(before.heads, after.heads, chain)
}

spec fn is_spill_touched(before: Chains, after: Chains, own: Int, split: Int, link: Int) -> Bool {
  is_in(before, own, link)
    or is_in(before, split, link)
    or is_written(before.overflow.buckets, after.overflow.buckets, link)
}

spec fn is_in(chains: Chains, chain: Int, link: Int) -> Bool {
  0 <= chain < chains.links.size and any each in chains.links[chain] { each == link }
}

spec fn is_written(before: Segments<Bucket>, after: Segments<Bucket>, index: Int) -> Bool {
  0 <= index < after.size and (index >= before.size or after.at(index) != before.at(index))
}

pub proof fn storing_touches_one_chain(before: Chains, after: Chains, own: Size) {
  require own < before.heads.size == after.heads.size, after.keeps_all_but(before, own)
  require after.overflow.keeps_all_but(before.overflow, after.links[own])
  require every link in before.links[own] { after.links[own].has(link) }

  claim buckets_touched(before, after, own, own) <= after.length(own)

  only_these_are_touched(before, after, own, own, [own], after.links[own])
}

// `stored` is the chains once the tile has been stored, and before the split.
pub proof fn a_split_touches_one_more(
  before: Chains,
  stored: Chains,
  after: Chains,
  own: Size,
  split: Size,
) {
  require own < before.heads.size == stored.heads.size, stored.keeps_all_but(before, own)
  require stored.overflow.keeps_all_but(before.overflow, stored.links[own])
  require every link in before.links[own] { stored.links[own].has(link) }
  require split < stored.heads.size == after.heads.size - 1, after.keeps_all_but(stored, split)
  require after.overflow.keeps_all_but(stored.overflow, stored.links[split])

  claim buckets_touched(before, after, own, split)
    <= stored.length(own) + 1 + if own == split { 0 } else { stored.length(split) }

  added = stored.heads.size
  if own == split {
    only_these_are_touched(before, after, own, split, [own, added], stored.links[own])
  } else {
    only_these_are_touched(
      before,
      after,
      own,
      split,
      [own, split, added],
      stored.links[own] + stored.links[split],
    )
  }
}

proof fn only_these_are_touched(
  before: Chains,
  after: Chains,
  own: Int,
  split: Int,
  heads: [Int],
  links: [Int],
) {
  require every chain in 0..after.heads.size {
    if is_head_touched(before, after, own, split, chain) { heads.has(chain) }
  }

  require every link in 0..after.overflow.buckets.size {
    if is_spill_touched(before, after, own, split, link) { links.has(link) }
  }

  claim buckets_touched(before, after, own, split) <= heads.size + links.size

  a_list_bounds_a_count(
    after.heads.size,
    heads,
    chain => is_head_touched(before, after, own, split, chain),
  )
  a_list_bounds_a_count(
    after.overflow.buckets.size,
    links,
    link => is_spill_touched(before, after, own, split, link),
  )
}

proof fn a_list_bounds_a_count(end: Int, listed: [Int], passes: fn(Int) -> Bool) {
  require end >= 0,
    every i in 0..end {
      if passes(i) { listed.has(i) }
    }

  decreases end

  claim range_list(0, end).count(passes) <= listed.size

  if end > 0 {
    if listed.find(end - 1) is some(at) {
      a_list_bounds_a_count(end - 1, listed.without(at), passes)
    } else {
      a_list_bounds_a_count(end - 1, listed, passes)
    }
  }
}
