// Why no step of a walk takes an item into a catch-all past a note that hasn't had its turn.

part of walk

proof fn skips_none_to(
  inquiry: Inquiry,
  compared: Set<Id>,
  steps: [Step],
  parent: Id,
  won: Contender,
) {
  require won.standing is :yes and is_traced(inquiry, compared, parent, won)
  require compared.has(parent) and skips_no_note(inquiry, steps, parent)
  require every id in compared {
    any step in steps { step.under == id }
  }

  claim skips_no_note(inquiry, steps, won.id)

  prove every id in 1..inquiry.tree.entries.size {
    if inquiry.tree.entries[id].condition is none
        and not compared.has(inquiry.tree.parents[id])
        and not defers(inquiry, compared, id, :perhaps) {
      is_undisputed(inquiry, id)
    }
  } by {
    no_hop_disputes(inquiry, id)
  }
}

proof fn no_hop_disputes(inquiry: Inquiry, catch_all: Id) {
  require catch_all < inquiry.tree.entries.size
  require every hop: Hop { not disputes(inquiry, catch_all, hop, :perhaps) }
  claim is_undisputed(inquiry, catch_all)

  prove every from in inquiry.tree.children[inquiry.tree.parents[catch_all]] {
    every position, note in inquiry.tree.entries[from].notes {
      if note.see is some(to) {
        not disputes(inquiry, catch_all, Hop { from, to, note: position }, :perhaps)
      }
    }
  }
}
