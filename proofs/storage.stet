// Why a change to some overflow buckets leaves the other buckets and chains as they were.
import ../storage/bucket { Entry, Link }
import ../storage/chains { Chains }
import ../storage/overflow { Overflow }

pub proof fn same_buckets_have_same_copies(before: Overflow, after: Overflow, links: [Link]) {
  require every link in links {
    link < before.buckets.size and link < after.buckets.size and after.at(link) == before.at(link)
  }

  claim every entry: Entry { after.copies(links, entry) == before.copies(links, entry) }

  if links.size > 0 { same_buckets_have_same_copies(before, after, links[1..]) }
}

pub proof fn one_bucket_changes_copies(
  before: Overflow,
  after: Overflow,
  links: [Link],
  changed: Link,
) {
  require after.keeps_all_but(before, [changed]), changed < before.buckets.size
  require every link in links { link < before.buckets.size }
  require every later in 0..links.size {
    every i in 0..later { links[i] != links[later] }
  }

  claim every entry: Entry {
    after.copies(links, entry) - before.copies(links, entry)
      == if links.has(changed) {
        after.at(changed).copies(entry) - before.at(changed).copies(entry)
      } else {
        0
      }
  }

  if links.size > 0 {
    one_bucket_changes_copies(before, after, links[1..], changed)
  }
}

// A change to one chain's overflow buckets, and to spare ones, leaves the other chains whole.
pub proof fn other_chains_are_kept(
  before: Chains,
  overflow: Overflow,
  chain: Size,
  changed: [Link],
) {
  require chain < before.heads.size, overflow.keeps_all_but(before.overflow, changed)
  require every link in changed {
    before.links[chain].has(link)
      or before.overflow.spares.has(link)
      or link >= before.overflow.buckets.size
  }

  claim every other, links in before.links {
    if other != chain {
      overflow.is_chain(before.heads.at(other), links)
        and (every link in links {
          not changed.has(link) and overflow.at(link) == before.overflow.at(link)
        })
        and every entry: Entry {
          overflow.copies(links, entry) == before.overflow.copies(links, entry)
        }
    }
  } by {
    same_buckets_have_same_copies(before.overflow, overflow, links)
  }
}
