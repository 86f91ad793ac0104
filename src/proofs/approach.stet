// Why an item goes straight to a start that's open to it, and gets past no note that's owed a turn.

part of approach

proof fn lets_through(inquiry: Inquiry, id: Id) {
  require id != root, inquiry.is_vouched_for(id), inquiry.admits(id)
  claim passes(inquiry, Set(), id, :surely)
  claim every hop: Hop {
    every degree: Degree { hop.from != id or not sends_on(inquiry, Set(), hop, degree) }
  }

  sure_is_possible(inquiry)
  prove inquiry.does_fit(id, :surely) and inquiry.does_fit(id, :perhaps)
}

proof fn nothing_diverts(inquiry: Inquiry) {
  require inquiry.is_open(inquiry.start)
  claim gets_into(inquiry, Set(), inquiry.start, :surely)
  claim every hop: Hop {
    every degree: Degree { not diverts(inquiry, Set(), inquiry.start, hop, degree) }
  }

  prove every id in 1..inquiry.tree.entries.size {
    if inquiry.is_vouched_for(id) {
      passes(inquiry, Set(), id, :surely) and every hop: Hop {
        every degree: Degree { hop.from != id or not sends_on(inquiry, Set(), hop, degree) }
      }
    }
  } by {
    lets_through(inquiry, id)
  }
}

proof fn goes_straight(inquiry: Inquiry) {
  require inquiry.is_open(inquiry.start)
  claim moves_to(inquiry, Set(), none, inquiry.start)
  claim every degree: Degree { not starts_circle(inquiry, Set(), none, degree) }
  claim every id: Id {
    every degree: Degree {
      if contends(inquiry, Set(), none, id, degree) { id == inquiry.start }
    }
  }

  nothing_diverts(inquiry)
  prove ends_at(
    inquiry,
    Set(),
    [Hop { from: root, to: inquiry.start, note: none }],
    inquiry.start,
    :surely,
  )
}

proof fn skips_none_on_way(inquiry: Inquiry, id: Id) {
  require contends(inquiry, Set(), none, id, :surely)
  claim skips_no_note(inquiry, [], id)

  prove every above in 1..inquiry.tree.entries.size {
    if inquiry.tree.entries[above].condition is none
        and not inquiry.does_skip(inquiry.tree.parents[above], :surely)
        and not defers(inquiry, Set(), above, :perhaps) {
      is_undisputed(inquiry, above)
    }
  } by {
    no_hop_disputes(inquiry, above)
  }
}
