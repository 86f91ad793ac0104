// Keeps the missing facts that referrals hang on. Many routes share a stretch of the way, so its
// facts are entered here once as a doubt, and each route has only its number.

import ./truth { Degree, Fact, Truth }

pub type DoubtId = Size

// A Truth that can't hold facts, so it costs the same however many it waits for. They're those of
// its doubt in a ledger, if it has one.
pub type Prospect = yes | no | unknown(DoubtId?)

pub spec fn Prospect.holds(self, degree: Degree) -> Bool {
  if degree is :surely { self is :yes } else { self is not :no }
}

// A doubt stands for its own facts, and for all that the earlier one stands for.
pub data Doubt { facts: Set<Fact>, earlier: DoubtId? }

pub type Ledger { pub readonly doubts: List<Doubt> }

pub fn Ledger.new() -> Ledger { Ledger { doubts: [] } }

pub fn Ledger.both(edit self, first: Prospect, take second: Truth) -> Prospect {
  claim (result is :yes) == (first is :yes and old second is :yes)
  claim (result is :no) == (first is :no or old second is :no)

  if first is :no { return :no }
  match take second {
    :yes => first
    :no => :no
    :unknown(facts) => {
      @doubts.push(Doubt { facts, earlier: if first is :unknown(id) { id } else { none } })
      :unknown(@doubts.size - 1)
    }
  }
}

pub fn Ledger.enter(edit self, take truth: Truth) -> Prospect { @both(:yes, truth) }

// Adds all that these doubts stand for. Each is read once, however many of them build on it.
pub fn Ledger.add_facts(self, ids: [DoubtId], edit missing: Set<Fact>) {
  claim every fact in old missing { missing.has(fact) }

  var is_read = List.filled(@doubts.size, false), unread = List<DoubtId>()
  for last in ids {
    var next: DoubtId? = last
    while next is some(id) and not is_read[id] {
      decreases is_read.count(each => not each)

      is_read[id] = true
      unread.push(id)
      next = @doubts[id].earlier
    }

    // The facts are listed in the order that the item meets them.
    while unread.pop() is some(id) { missing.add_all(@doubts[id].facts) }
  }
}
