// Keeps the best marks from one visit to the next.
import storage
import ./bests { Bests }
import ./kitchen { Kitchen }

live kept = storage.slot("bests", Bests(), on.outside_change: take_in_kept())

// The page has its own copy, so that it loses nothing if what's kept is full, refused or wiped.
pub var current = @kept.value

fn take_in_kept() { @current.merge(@kept.value) }

pub fn record(kitchen: Kitchen) {
  @current.record(kitchen)
  latest = copy @current
  @kept.change(it => it.merge(latest))
}
