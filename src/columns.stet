// Gives each of a table's columns its role, and says whether they can be read.
import ./cells
import ./headings { Role }
import ./labels { Label }
import ./layouts { Layout, Line }

pub data Columns {
  roles: List<Role>,
  headings: List<Text>,
  minus: Text,
  label: Label?,  // The one that serves every row, if there's no ion column.
}

// Returns none if the table's columns can't be read.
pub fn read(layout: Layout, found: [Role], text: Str) -> Columns? {
  if not are_readable(found) { return none }

  spelled = layout.header.cells.map(cell => "{cell.of(text).trim()}")
  var of_masses = List<Text>()
  for at, role in found {
    if role is :mass(_) { of_masses.push(spelled[at]) }
  }

  if of_masses.any(heading => headings.is_neutral(heading)) { return none }
  label = if of_masses.is_empty() or found.has(:ion) { none } else { some(try only_ion(of_masses)) }
  minus = if layout.span().of(text).contains("−") { "−" } else { "-" }
  Columns { roles: found, headings: spelled, minus, label }
}

fn are_readable(all: [Role]) -> Bool {
  given = all.flat_map(unpaired)
  if given.has(:unclear) or Set.of(given).size < given.size { return false }
  if not given.any(role => role is :percentage(_, _)) {
    return given.has(:mass(:calculated)) and given.has(:mass(:measured))
  }

  given.any(role => role is :percentage(_, :calculated))
    and given.any(role => role is :percentage(_, :measured))
    and not given.any(role => role is :mass(_) | :formula(:ion))
}

fn unpaired(role: Role) -> List<Role> {
  match role {
    :other => []
    :percentage(element, :paired(_)) => [
      :percentage(element, :calculated),
      :percentage(element, :measured),
    ]
    else => [role]
  }
}

fn only_ion(of_masses: [Text]) -> Label? {
  named = of_masses.flat_map(heading => headings.labels_in(heading))
  first = try named.first()
  if first.ion is not none and named.all(label => label.ion == first.ion) { first } else { none }
}

pub fn roles(header: Line, lines: [Line], text: Str) -> List<Role> {
  // A row with the wrong number of cells may have its label in the wrong column.
  has_whole_row = lines.any(line => line.cells.size == header.cells.size)
  var with_label = Set<Int>()
  for line in lines {
    if has_whole_row and line.cells.size != header.cells.size { continue }
    for at, cell in line.cells {
      if not with_label.has(at) and cells.label(cell, text) is not none { with_label.add(at) }
    }
  }

  spelled = header.cells.map(cell => cells.content(cell, text).of(text))
  var found = spelled.map(heading => headings.role(heading))
  leftmost = found.find(:compound)
  for at, edit role in found {
    if role is :compound and leftmost != at { role = :other }
    if role is :other and with_label.has(at) and not headings.says_ppm(spelled[at]) { role = :ion }
  }

  found
}
