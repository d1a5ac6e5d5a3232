// Keeps the table still and in sight while the rest of the page changes around it.
import page
import ./session

// The parts whose height changes with the roll. The page is centered, and may be scrolled to its
// end, so even one that's beside the table or below it can move it.
pub type Part = pins | card

var heights = Map<Part, F64>()

// Notes the room that each part has now, which it keeps while the table has to be still.
pub fn measure() {
  for part in Part.all {
    if page.rect("#{part.name}") is some(box) { @heights[part] = box.height }
  }
}

task measure_after_resizing {
  loop {
    await Window.wait_for(["resize"])
    @heights.clear()
    await next_draw()
    measure()
  }
}

// On a phone, Simmer it is far below the table.
task show_the_pot {
  run while session.current.stage == :simmering

  Window.scroll_into_view("table")
}

pub view Room(part: Part, children: view()) {
  <div
    id={part.name}
    class="room"
    class.kept={session.needs_still_table and @heights.has(part)}
    style.--kept-height="{@heights.get(part) else 0.0}px"
  >
    children()
  </div>
}
