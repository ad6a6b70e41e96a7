// Positions in a list, kept so that those about a record's blank questions can be passed over.

import ./records { Record }

pub type Shelf { pub readonly all: List<Size>, by_variable: Map<Text, List<Size>> }
  claim every _, positions in @by_variable { are_among(positions, @all) }

pub fn Shelf.new() -> Shelf { Shelf { all: [], by_variable: Map() } }

pub fn Shelf.add(edit self, position: Size, variable: Str) {
  @all.push(position)
  @by_variable.get_or_insert(variable, []).push(position)
}

// It's quicker to try all of a small shelf than to look up each of the record's values.
pub fn Shelf.is_small_for(self, record: Record) -> Bool {
  @by_variable.size <= record.reported.size + record.expected.size
}

// Adds at least every position whose variable the record has a value for.
pub fn Shelf.gather(self, record: Record, edit found: List<Size>) {
  claim are_among(old found, found)
  claim every at in found { (old found).has(at) or @all.has(at) }
  claim every variable, positions in @by_variable {
    if record.has_value_for(variable) { are_among(positions, found) }
  }

  if @is_small_for(record) {
    found.extend(@all)
    return
  }

  for variable, _ in record.reported {
    invariant every done, positions in @by_variable {
      if record.reported.has(done) and not _rest.has(done) { are_among(positions, found) }
    }

    if @by_variable.get(variable) is some(positions) { found.extend(positions) }
  }

  for variable, _ in record.expected {
    invariant every done, positions in @by_variable {
      if record.reported.has(done) or (record.expected.has(done) and not _rest.has(done)) {
        are_among(positions, found)
      }
    }

    if record.reported.has(variable) { continue }
    if @by_variable.get(variable) is some(positions) { found.extend(positions) }
  }
}

// The claims above, and those of a shelf's users, are written in these terms.

pub spec fn Shelf.has_under(self, variable: Str, position: Int) -> Bool {
  @by_variable.get(variable) is some(positions) and any at in positions { at == position }
}

pub spec fn Shelf.includes(self, other: Shelf) -> Bool {
  every variable, positions in other.by_variable {
    every at in positions { @has_under(variable, at) }
  }
}

pub spec fn Shelf.is_below(self, limit: Int) -> Bool {
  every at in @all { at < limit }
}

spec fn are_among(positions: [Size], others: [Size]) -> Bool {
  every at in positions { others.has(at) }
}
