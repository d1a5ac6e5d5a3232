// The best marks for each order, and what they unlock. It knows nothing of the page.
import json { Json }
import ./kitchen { Kitchen }
import ./rules/orders { Order }

pub const full_marks = 4

pub type Score = Int where 0 <= it <= full_marks

pub type Bests { scores: Map<Order, Score> = Map() }
  // No best ever goes down, or goes missing.
  claim every method {
    every order: Order { rank(self, order) >= rank(old self, order) }
  }

pub Bests is Json

// Even 0 of 4 ranks above having no marks.
spec fn rank(bests: Bests, order: Order) -> Int {
  if bests.scores.get(order) is some(score) { score } else { -1 }
}

pub fn Bests.new() -> Bests {
  claim every order: Order { rank(result, order) == -1 }

  Bests {}
}

pub fn Bests.get(self, order: Order) -> Score? {
  claim rank(self, order) == if result is some(score) { score } else { -1 }

  @scores.get(order)
}

pub fn Bests.is_locked(self, order: Order) -> Bool {
  claim result
    == (order == :altar and any other: Order { other != :altar and rank(self, other) < 4 })

  order == :altar and Order.all.any(other => other != :altar and @get(other) != full_marks)
}

// Counts the kitchen's cake, if that's an order and has been sliced.
pub fn Bests.record(edit self, kitchen: Kitchen) {
  claim every order: Order {
    if kitchen.stage is :sliced(_)
        and kitchen.parcel.order() == order
        and kitchen.verdict() is some(verdict) {
      rank(self, order) == max(rank(old self, order), verdict.score())
    } else {
      rank(self, order) == rank(old self, order)
    }
  }

  order = kitchen.parcel.order() else return
  verdict = kitchen.verdict() else return
  @raise(order, verdict.score())
}

// Takes in the marks that were earned on another visit, or in another tab.
pub fn Bests.merge(edit self, other: Bests) {
  claim every order: Order {
    rank(self, order) == max(rank(old self, order), rank(other, order))
  }

  for order, score in other.scores { @raise(order, score) }
}

fn Bests.raise(edit self, order: Order, score: Score) {
  @scores[order] = max(score, @get(order) else score)
}
