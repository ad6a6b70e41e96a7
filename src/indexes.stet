// Finds the totals or the ranges that apply to a record, without trying all those of a detailed
// table, or of the questions that it leaves blank.

import ./records { Record }
import ./shelves { Shelf }

// It's about one variable, and covers the records that are in all of its groups.
pub trait Scoped {
  variable(self) -> Str
  groups(self) -> [Text]
}

// Holds positions in a list of totals or of ranges.
pub type Index {
  // Those with no groups, which cover every record.
  overall: Shelf,
  // Each of the others, under just one of its groups.
  by_group: Map<Text, Shelf>,
}

pub fn Index.new<T: Scoped>(items: [T]) -> Index {
  claim result.is_of(items)

  var mentions = Map<Text, Int>()
  for item in items {
    for group in item.groups() { mentions.increment(group) }
  }

  var index = Index { overall: Shelf(), by_group: Map() }
  for at, item in items {
    invariant index.is_of(items[..at])

    // Any of its groups would do, and the one with the fewest items leaves the fewest to try.
    match item.groups().min_by(group => mentions.get(group) else 0) {
      some(group) => index.by_group.get_or_insert(group, Shelf()).add(at, item.variable())
      none => index.overall.add(at, item.variable())
    }
  }

  index
}

// Returns the positions of the items that cover the record and whose variable it has a value for,
// in order. One may come twice, if the record names a group twice.
pub fn Index.applying_to<T: Scoped>(self, items: [T], record: Record) -> List<Size> {
  proved require @is_of(items)
  claim every at in result { at < items.size }
  claim every at, item in items { result.has(at) == applies(item, record) }
  claim result.is_sorted()

  var found = List<Size>()
  @overall.gather(record, edit found)
  for done, group in record.groups {
    invariant every at in found { at < items.size }
    invariant every at, item in items {
      if applies(item, record) and @finds(at, item.variable(), record.groups[..done]) {
        found.has(at)
      }
    }

    if @by_group.get(group) is some(shelf) { shelf.gather(record, edit found) }
  }

  found.retain(at => applies(items[at], record))
  found.sort()
  found
}

fn applies<T: Scoped>(item: T, record: Record) -> Bool {
  record.is_in(item.groups()) and record.has_value_for(item.variable())
}

// The claims above are written in these terms.

pub spec fn Index.is_of<T: Scoped>(self, items: [T]) -> Bool {
  @overall.is_below(items.size)
    and (every _, shelf in @by_group { shelf.is_below(items.size) })
    and every at, item in items { @finds(at, item.variable(), item.groups()) }
}

// The item at this position is tried for a record that has this variable and these groups.
spec fn Index.finds(self, position: Int, variable: Str, groups: [Text]) -> Bool {
  @overall.has_under(variable, position) or any group in groups {
    @by_group.get(group) is some(shelf) and shelf.has_under(variable, position)
  }
}
