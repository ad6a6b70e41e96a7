// Finds the totals or the ranges that cover a record, without trying all those of a detailed table.

import ./records { Record }

// It covers the records that are in all of its groups.
pub trait Grouped { domain(self) -> [Text] }

// Holds positions in a list of totals or of ranges.
pub type Index {
  // Those with no groups, which cover every record.
  overall: List<Size>,
  // Each of the others, under just one of its groups.
  by_group: Map<Text, List<Size>>,
}

pub fn Index.new<T: Grouped>(items: [T]) -> Index {
  claim result.is_of(items)

  var mentions = Map<Text, Int>()
  for item in items {
    for group in item.domain() { mentions.increment(group) }
  }

  var index = Index { overall: [], by_group: Map() }
  for at, item in items {
    invariant index.is_of(items[..at])

    // Any of its groups would do, and the one with the fewest items leaves the fewest to try.
    match item.domain().min_by(group => mentions.get(group) else 0) {
      some(group) => index.by_group.get_or_insert(group, []).push(at)
      none => index.overall.push(at)
    }
  }

  index
}

// Returns the positions of the items that cover the record, in order. One may come twice, if the
// record names a group twice.
pub fn Index.covering<T: Grouped>(self, items: [T], record: Record) -> List<Size> {
  proved require @is_of(items)
  claim every at in result { at < items.size }
  claim every at, item in items { result.has(at) == record.is_in(item.domain()) }
  claim result.is_sorted()

  var found = @overall
  for done, group in record.groups {
    invariant every at in found { at < items.size and record.is_in(items[at].domain()) }
    invariant every at, item in items {
      if record.is_in(item.domain()) and @finds(at, record.groups[..done]) { found.has(at) }
    }

    if @by_group.get(group) is some(positions) {
      found += positions.filter(at => record.is_in(items[at].domain()))
    }
  }

  found.sort()
  found
}

// The claims above are written in these terms.

pub spec fn Index.is_of<T: Grouped>(self, items: [T]) -> Bool {
  (every at in @overall { at < items.size and items[at].domain().size == 0 })
    and (every _, positions in @by_group {
      every at in positions { at < items.size }
    })
    and every at, item in items { @finds(at, item.domain()) }
}

// The item at this position is tried for a record that has these groups.
spec fn Index.finds(self, position: Int, groups: [Text]) -> Bool {
  (any at in @overall { at == position }) or any group in groups {
    @by_group.get(group) is some(positions) and any at in positions { at == position }
  }
}
