// Finds the totals that cover a record, without trying every total of a detailed table.

import ./records { Record }
import ./totals { Total }

// Holds the positions of a survey's totals.
pub type Index {
  // Those with no groups, which cover every record.
  overall: List<Size>,
  // Each of the others, under just one of its groups.
  by_group: Map<Text, List<Size>>,
}

pub fn Index.new(totals: [Total]) -> Index {
  claim result.is_of(totals)

  var mentions = Map<Text, Int>()
  for total in totals {
    for group in total.groups { mentions.increment(group) }
  }

  var index = Index { overall: [], by_group: Map() }
  for at, total in totals {
    invariant index.is_of(totals[..at])

    // Any of its groups would do, and the one with the fewest totals leaves the fewest to try.
    match total.groups.min_by(group => mentions.get(group) else 0) {
      some(group) => index.by_group.get_or_insert(group, []).push(at)
      none => index.overall.push(at)
    }
  }

  index
}

// Returns the positions of the totals that cover the record, in the survey's order. One may come
// twice, if the record names a group twice.
pub fn Index.covering(self, totals: [Total], record: Record) -> List<Size> {
  proved require @is_of(totals)
  claim every at in result { at < totals.size }
  claim every at, total in totals { result.has(at) == total.covers(record) }

  var found = @overall
  for done, group in record.groups {
    invariant every at in found { at < totals.size and totals[at].covers(record) }
    invariant every at, total in totals {
      if total.covers(record) and @finds(at, record.groups[..done]) { found.has(at) }
    }

    if @by_group.get(group) is some(positions) {
      found += positions.filter(at => totals[at].covers(record))
    }
  }

  found.sort()
  found
}

// The claims above are written in these terms.

pub spec fn Index.is_of(self, totals: [Total]) -> Bool {
  (every at in @overall { at < totals.size and totals[at].groups.size == 0 })
    and (every _, positions in @by_group {
      every at in positions { at < totals.size }
    })
    and every at, total in totals { @finds(at, total.groups) }
}

// The total at this position is tried for a record that has these groups.
spec fn Index.finds(self, position: Int, groups: [Text]) -> Bool {
  (any at in @overall { at == position }) or any group in groups {
    @by_group.get(group) is some(positions) and any at in positions { at == position }
  }
}
