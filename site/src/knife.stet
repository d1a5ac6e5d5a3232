// The knife's way along the cooked roll, in the scene's millimeters.

const start = -12.0
const finish = 306.0
const mm_per_tick = 1.2

// It has cut as far as `at`, and is on its way to `goal`.
pub type Knife { pub readonly at: F64, goal: F64 }

pub fn Knife.new() -> Knife { Knife { at: start, goal: start } }

// A cut can't be taken back, and one that's nearly through is finished.
pub fn Knife.draw_to(edit self, x: F64) {
  @goal = if x > finish - 25.0 { finish } else { max(@goal, x) }
}

pub fn Knife.draw_through(edit self) { @goal = finish }

pub fn Knife.tick(edit self) { @at = min(@at + mm_per_tick, @goal) }

pub fn Knife.is_through(self) -> Bool { @at >= finish }
