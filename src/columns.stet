// Gives each of a table's columns its role.
import ./cells
import ./headings { Role }
import ./tables { Table }

pub fn roles(given: Table, text: Str) -> List<Role> {
  // A row with the wrong number of cells may have its label in the wrong column.
  has_whole_row = given.body.any(line => line.cells.size == given.header.cells.size)
  var with_label = Set<Int>()
  for line in given.body {
    if has_whole_row and line.cells.size != given.header.cells.size { continue }
    for at, cell in line.cells {
      if not with_label.has(at) and cells.label(cell, text) is not none { with_label.add(at) }
    }
  }

  var found = given.header.cells.map(cell => headings.role(cells.content(cell, text).of(text)))
  leftmost = found.find(:compound)
  for at, edit role in found {
    if role is :compound and leftmost != at { role = :other }
    if role is :other and with_label.has(at) { role = :ion }
  }

  found
}
