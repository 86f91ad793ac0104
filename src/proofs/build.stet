// Why a tree that's built from the rows has the outline's shape.

part of build

spec fn are_numbered(rows: [Row]) -> Bool {
  every position, row in rows { row.id == position + 1 and row.parent < row.id }
}

spec fn rows_under(rows: [Row], parent: Id) -> [Row] { rows.filter(row => row.parent == parent) }

// The rows under `parent` are these headings.
spec fn lists(rows: [Row], parent: Id, headings: [Heading]) -> Bool {
  rows_under(rows, parent).size == headings.size
    and every position, row in rows_under(rows, parent) {
      identical(row.heading, headings[position])
    }
}

// The tree has each row's heading, with the rows under it as its children.
spec fn has_rows(tree: Tree, glossary: Glossary, rows: [Row]) -> Bool {
  are_numbered(rows)
    and tree.entries.size == rows.size + 1
    and (every parent in 0..tree.children.size {
      tree.children[parent] == rows_under(rows, parent).map(row => row.id)
    })
    and every row in rows {
      is_entry_for(tree, row.id, row.heading)
        and glossary.defines(row.id, row.heading.definitions)
        and lists(rows, row.id, row.heading.subheadings)
        and has_one_catch_all_at_most(row.heading.subheadings)
    }
}

proof fn rows_mirror(tree: Tree, glossary: Glossary, rows: [Row], parent: Id, headings: [Heading]) {
  require has_rows(tree, glossary, rows), parent <= rows.size, lists(rows, parent, headings)
  require has_one_catch_all_at_most(headings)
  decreases rows.size - parent
  claim mirrors(tree, glossary, parent, headings)

  prove every row in rows_under(rows, parent) {
    mirrors(tree, glossary, row.id, row.heading.subheadings)
  } by {
    rows_mirror(tree, glossary, rows, row.id, row.heading.subheadings)
  }
}
