// Checks an outline, and turns it into a tree, a glossary, each heading's precedence and an index
// of the codes.

part proofs/build

import ./glossary { Branch, Glossary, Scopes }
import ./outline { Heading, Outline, SchemeError }
import ./precedence { Precedence, check_tie_breakers, is_precedence_of }
import ./tree { Entry, Exclusion, Id, Tree, root }
import ./written {
  has_bound_terms, has_precedences_of, has_text_of, is_built_from, is_entry_for, is_index_of,
  has_unique_codes, has_one_catch_all_at_most, mirrors, names_its_sources,
}

type Row { id: Id, parent: Id, heading: read Heading }

// Numbers the headings a level at a time, so that each comes after its parent.
fn numbered_rows(outline: Outline) -> List<Row> {
  claim are_numbered(result) and lists(result, root, outline.headings)
  claim every row in result { lists(result, row.id, row.heading.subheadings) }

  var rows = List<Row>(), done = 0
  for heading in outline.headings { rows.push(Row { id: rows.size + 1, parent: root, heading }) }

  while done < rows.size {
    invariant every each in rows { each.parent <= done }

    // The first `done` rows have had their subheadings numbered.
    invariant every each in rows[..done] { lists(rows, each.id, each.heading.subheadings) }

    row = rows[done]
    spec before = rows
    for position, heading in row.heading.subheadings {
      invariant are_numbered(rows) and before.is_prefix_of(rows)
      invariant every parent in 0..=done {
        identical(rows_under(rows, parent), rows_under(before, parent))
      }

      invariant lists(rows, row.id, row.heading.subheadings[..position])

      rows.push(Row { id: rows.size + 1, parent: row.id, heading })
    }

    done += 1
  }

  rows
}

fn ids_by_code(rows: [Row]) -> Map<Text, Id> {
  claim if succeeds {
    (every row in rows { result.get(row.heading.code) == row.id }) and every code, id in result {
      any row in rows { row.id == id and row.heading.code == code }
    }
  }

  var ids = Map<Text, Id>()
  for row in rows {
    if ids.has(row.heading.code) { fail SchemeError.repeated_code(row.heading.code) }
    ids[row.heading.code] = row.id
  }

  ids
}

// A second catch-all would be in contention with the first for every item that reached them.
fn check_catch_alls(siblings: [Heading]) {
  claim succeeds == has_one_catch_all_at_most(siblings)

  var first: Text? = none
  for done, heading in siblings {
    invariant (first is none) == every earlier in siblings[..done] { earlier.covers is not :other }

    if heading.covers is not :other { continue }
    if first is some(code) { fail SchemeError.two_catch_alls(code, heading.code) }
    first = heading.code
  }
}

spec fn is_made_from(entry: Entry, row: Row, scopes: Scopes, ids: Map<Text, Id>) -> Bool {
  opaque

  has_text_of(entry, row.heading)
    and has_bound_terms(scopes.parents(), scopes.sites(), entry, row.id)
    and every position, note in row.heading.notes {
      if note.see is some(code) {
        ids.has(code) and entry.notes[position].see == ids.get(code)
      } else {
        entry.notes[position].see is none
      }
    }
}

fn entry_for(row: Row, scopes: Scopes, ids: Map<Text, Id>) -> Entry {
  claim if succeeds { is_made_from(result, row, scopes, ids) }

  heading = row.heading
  Entry {
    code: heading.code,
    title: heading.title,
    condition: match heading.covers {
      :when(condition) => scopes.bind(condition, row.id)
      :other => none
    },
    notes: heading.notes.map(note => Exclusion {
      condition: scopes.bind(note.excludes, row.id),
      see: note.see.map(
        code => ids.get(code) else fail SchemeError.unknown_code(heading.code, code)
      ),
      text: note.text,
    }),
  }
}

// The result is indexed by Id.
fn precedences_of(outline: Outline, rows: [Row]) -> List<Precedence> {
  proved require are_numbered(rows)
  claim if succeeds {
    are_precedences_of(result, rows) and result[root].tie_breakers == outline.tie_breakers
  }

  check_tie_breakers(outline.tie_breakers, none)
  var precedences: List<Precedence> = [Precedence { tie_breakers: outline.tie_breakers }]
  for row in rows {
    precedences.push(Precedence(row.heading, precedences[row.parent]))
  }

  precedences
}

// The precedences are indexed by Id, and `ids` finds a heading by its code.
pub data Built { tree: Tree, glossary: Glossary, precedences: List<Precedence>, ids: Map<Text, Id> }

pub fn build(outline: Outline) -> Built {
  claim if succeeds {
    is_built_from(result.tree, result.glossary, result.precedences, outline)
  }

  claim if succeeds { is_index_of(result.tree, result.ids) }

  rows = numbered_rows(outline)
  ids = ids_by_code(rows)
  check_catch_alls(outline.headings)

  var branches: List<Branch> = [
    Branch { parent: root, code: none, definitions: outline.definitions },
  ]
  for done, Row { parent, heading, .. } in rows {
    // Each heading so far has its branch, at its own id.
    invariant every row in rows[..done] {
      branches[row.id].parent == row.parent
        and branches[row.id].code == row.heading.code
        and identical(branches[row.id].definitions, row.heading.definitions)
        and has_one_catch_all_at_most(row.heading.subheadings)
    }

    check_catch_alls(heading.subheadings)
    branches.push(Branch { parent, code: heading.code, definitions: heading.definitions })
  }

  scopes = Scopes(branches)
  var tree = Tree.new()
  for done, row in rows {
    invariant tree.entries.size == done + 1
    invariant every earlier in rows[..done] {
      tree.parents[earlier.id] == earlier.parent
        and is_made_from(tree.entries[earlier.id], earlier, scopes, ids)
    }

    invariant every parent in 0..tree.children.size {
      tree.children[parent] == rows_under(rows[..done], parent).map(each => each.id)
    }

    tree.add(row.parent, entry_for(row, scopes, ids))
  }

  terms = scopes.glossary()
  precedences = precedences_of(outline, rows)
  prove every id in 1..tree.entries.size { tree.has_code(id, rows[id - 1].heading.code) }
  prove tree.parents == scopes.parents()
  prove every row in rows { is_entry_for(tree, row.id, row.heading) }
  proof rows_mirror(tree, terms, rows, root, outline.headings)
  proof rows_give_precedences(tree, precedences, rows, root, outline.headings)
  Built { tree, glossary: terms, precedences, ids }
}
