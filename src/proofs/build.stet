// Why a tree that's built from the rows has the outline's shape.

part of build

spec fn are_numbered(rows: [Row]) -> Bool {
  every position, row in rows { row.id == position + 1 and row.parent < row.id }
}

spec fn rows_under(rows: [Row], parent: Id) -> [Row] { rows.filter(row => row.parent == parent) }

// The rows under `parent` are these headings.
spec fn lists(rows: [Row], parent: Id, headings: [Heading]) -> Bool {
  rows_under(rows, parent).size == headings.size
    and every position, row in rows_under(rows, parent) {
      identical(row.heading, headings[position])
    }
}

// The tree has each row's heading, with the rows under it as its children.
spec fn has_rows(tree: Tree, glossary: Glossary, rows: [Row]) -> Bool {
  are_numbered(rows)
    and tree.entries.size == rows.size + 1
    and (every parent in 0..tree.children.size {
      tree.children[parent] == rows_under(rows, parent).map(row => row.id)
    })
    and every row in rows {
      is_entry_for(tree, row.id, row.heading)
        and glossary.defines(row.id, row.heading.definitions)
        and lists(rows, row.id, row.heading.subheadings)
        and has_one_catch_all_at_most(row.heading.subheadings)
    }
}

proof fn rows_mirror(tree: Tree, glossary: Glossary, rows: [Row], parent: Id, headings: [Heading]) {
  require has_rows(tree, glossary, rows), parent <= rows.size, lists(rows, parent, headings)
  require has_one_catch_all_at_most(headings)
  decreases rows.size - parent
  claim mirrors(tree, glossary, parent, headings)

  prove every row in rows_under(rows, parent) {
    mirrors(tree, glossary, row.id, row.heading.subheadings)
  } by {
    rows_mirror(tree, glossary, rows, row.id, row.heading.subheadings)
  }
}

spec fn are_precedences_of(precedences: [Precedence], rows: [Row]) -> Bool {
  precedences.size == rows.size + 1 and every row in rows {
    row.parent < row.id < precedences.size
      and is_precedence_of(precedences[row.id], row.heading, precedences[row.parent])
  }
}

proof fn rows_give_precedences(
  tree: Tree,
  precedences: [Precedence],
  rows: [Row],
  parent: Id,
  headings: [Heading],
) {
  require are_precedences_of(precedences, rows), tree.entries.size == rows.size + 1
  require every id in 0..tree.children.size {
    tree.children[id] == rows_under(rows, id).map(row => row.id)
  }

  require every row in rows { lists(rows, row.id, row.heading.subheadings) }
  require parent <= rows.size, lists(rows, parent, headings)
  decreases rows.size - parent
  claim has_precedences_of(tree, precedences, parent, headings)

  prove every row in rows_under(rows, parent) {
    has_precedences_of(tree, precedences, row.id, row.heading.subheadings)
  } by {
    rows_give_precedences(tree, precedences, rows, row.id, row.heading.subheadings)
  }
}
