// Builds the totals of a published table. A cell is the list of groups that one total is for.

import triage { Tolerance, Total }

pub type Cell = List<Text>

// Just the cell that covers every record.
pub const overall: List<Cell> = [[]]

pub fn by_group(groups: [Text]) -> List<Cell> { groups.map(group => [group]) }

pub fn by_pair(rows: [Text], columns: [Text]) -> List<Cell> {
  rows.flat_map(row => columns.map(column => [row, column]))
}

// Returns a total for each variable in each cell, with a name such as "sales []".
pub fn totals_of(variables: [Text], cells: [Cell], tolerance: Tolerance) -> List<Total> {
  variables.flat_map(variable => cells.map(groups => {
    Total { name: "{variable} {groups}", variable, groups, tolerance }
  }))
}
