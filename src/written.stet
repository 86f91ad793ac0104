// Says what it is for a tree, a glossary and a list of precedences to be the scheme that an author
// wrote. Only claims use it.

import ./glossary { Glossary, Site, is_bound }
import ./outline { Heading, Note, Outline }
import ./precedence { Precedence, is_precedence_of }
import ./tree { Entry, Exclusion, Id, Tree, root }

pub spec fn is_built_from(
  tree: Tree,
  glossary: Glossary,
  precedences: [Precedence],
  outline: Outline,
) -> Bool {
  mirrors(tree, glossary, root, outline.headings)
    and glossary.defines(root, outline.definitions)
    and glossary.has_bound_meanings(tree.parents)
    and (every id in 1..tree.entries.size {
      has_bound_terms(tree.parents, glossary.sites(), tree.entries[id], id)
    })
    and names_its_sources(tree, glossary)
    and has_unique_codes(tree)
    and precedences.size == tree.entries.size
    and precedences[root].tie_breakers == outline.tie_breakers
    and has_precedences_of(tree, precedences, root, outline.headings)
}

// The children of `parent` are these headings, in order, and so on all the way down.
pub spec fn mirrors(tree: Tree, glossary: Glossary, parent: Id, headings: [Heading]) -> Bool {
  parent < tree.children.size
    and tree.children[parent].size == headings.size
    and has_one_catch_all_at_most(headings)
    and every position, heading in headings {
      is_entry_for(tree, tree.children[parent][position], heading)
        and glossary.defines(tree.children[parent][position], heading.definitions)
        and mirrors(tree, glossary, tree.children[parent][position], heading.subheadings)
    }
}

// The children of `parent` have these headings' ranks, shares and tie-breakers, and so on all the
// way down.
pub spec fn has_precedences_of(
  tree: Tree,
  precedences: [Precedence],
  parent: Id,
  headings: [Heading],
) -> Bool {
  precedences.size == tree.entries.size
    and parent < tree.children.size
    and tree.children[parent].size == headings.size
    and every position, heading in headings {
      is_precedence_of(precedences[tree.children[parent][position]], heading, precedences[parent])
        and has_precedences_of(
          tree,
          precedences,
          tree.children[parent][position],
          heading.subheadings,
        )
    }
}

pub spec fn is_entry_for(tree: Tree, id: Id, heading: Heading) -> Bool {
  opaque

  entry = tree.entries.get(id) else return false
  has_text_of(entry, heading) and every position, note in heading.notes {
    if note.see is some(code) {
      entry.notes[position].see is some(target) and target != root and tree.has_code(target, code)
    } else {
      entry.notes[position].see is none
    }
  }
}

// All but the targets of the cross-references.
pub spec fn has_text_of(entry: Entry, heading: Heading) -> Bool {
  entry.code == heading.code
    and entry.title == heading.title
    and (if heading.covers is :when(written) {
      entry.condition is some(clause) and identical(clause.condition, written)
    } else {
      entry.condition is none
    })
    and entry.notes.size == heading.notes.size
    and every position, note in heading.notes {
      identical(entry.notes[position].condition.condition, note.excludes)
        and entry.notes[position].text == note.text
    }
}

// The terms in a heading's condition and notes mean what they do at that heading.
pub spec fn has_bound_terms(parents: [Id], sites: [Site], entry: Entry, id: Id) -> Bool {
  (if entry.condition is some(clause) { is_bound(parents, sites, clause, id, none) })
    and every note in entry.notes { is_bound(parents, sites, note.condition, id, none) }
}

// Each term has the code of the heading that defines it.
pub spec fn names_its_sources(tree: Tree, glossary: Glossary) -> Bool {
  every term in glossary.terms {
    if term.code is some(code) {
      term.site.at != root and tree.has_code(term.site.at, code)
    } else {
      term.site.at == root
    }
  }
}

pub spec fn has_unique_codes(tree: Tree) -> Bool {
  every second in 1..tree.entries.size {
    every first in 1..second { tree.entries[first].code != tree.entries[second].code }
  }
}

// Each heading is listed under its code, and nothing else is listed.
pub spec fn is_index_of(tree: Tree, ids: Map<Text, Id>) -> Bool {
  (every id in 1..tree.entries.size { ids.get(tree.entries[id].code) == id })
    and every code, id in ids { id != root and tree.has_code(id, code) }
}

pub spec fn has_one_catch_all_at_most(siblings: [Heading]) -> Bool {
  every second in 0..siblings.size {
    every first in 0..second {
      siblings[first].covers is not :other or siblings[second].covers is not :other
    }
  }
}
