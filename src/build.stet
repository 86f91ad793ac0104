// Checks an outline, and turns it into a tree and a glossary.

import ./glossary { Branch, Glossary, Scopes }
import ./outline { Heading, Outline, SchemeError }
import ./tree { Entry, Exclusion, Id, Tree, root }

type Row { id: Id, parent: Id, heading: read Heading }

// Numbers the headings a level at a time, so that each comes after its parent.
fn numbered_rows(outline: Outline) -> List<Row> {
  claim every position, row in result { row.id == position + 1 and row.parent < row.id }

  var rows = List<Row>(), done = 0
  for heading in outline.headings { rows.push(Row { id: rows.size + 1, parent: root, heading }) }
  while done < rows.size {
    row = rows[done]
    for heading in row.heading.subheadings {
      rows.push(Row { id: rows.size + 1, parent: row.id, heading })
    }

    done += 1
  }

  rows
}

fn ids_by_code(rows: [Row]) -> Map<Text, Id> {
  var ids = Map<Text, Id>()
  for row in rows {
    if ids.has(row.heading.code) { fail SchemeError.repeated_code(row.heading.code) }
    ids[row.heading.code] = row.id
  }

  ids
}

// A second catch-all would be in contention with the first for every item that reached them.
fn check_catch_alls(siblings: [Heading]) {
  var first: Text? = none
  for heading in siblings {
    if heading.covers is not :other { continue }
    if first is some(code) { fail SchemeError.two_catch_alls(code, heading.code) }
    first = heading.code
  }
}

fn entry_for(row: Row, scopes: Scopes, ids: Map<Text, Id>) -> Entry {
  heading = row.heading
  Entry {
    code: heading.code,
    title: heading.title,
    condition: match heading.covers {
      :when(condition) => scopes.bind(condition, row.id)
      :other => none
    },
    notes: heading.notes.map(note => Exclusion {
      condition: scopes.bind(note.excludes, row.id),
      see: note.see.map(
        code => ids.get(code) else fail SchemeError.unknown_code(heading.code, code)
      ),
      text: note.text,
    }),
  }
}

pub fn build(outline: Outline) -> (Tree, Glossary) {
  rows = numbered_rows(outline)
  ids = ids_by_code(rows)
  check_catch_alls(outline.headings)

  var branches: List<Branch> = [
    Branch { parent: root, code: none, definitions: outline.definitions },
  ]
  for done, Row { parent, heading, .. } in rows {
    invariant branches.size == done + 1
    invariant every id in 1..branches.size { branches[id].parent == rows[id - 1].parent }

    check_catch_alls(heading.subheadings)
    branches.push(Branch { parent, code: heading.code, definitions: heading.definitions })
  }

  scopes = Scopes(branches)
  var tree = Tree.new()
  for row in rows { tree.add(row.parent, entry_for(row, scopes, ids)) }
  (tree, scopes.glossary())
}
