// Keeps the table still and in sight while the rest of the page changes around it. All of that is
// here and in layout.css, and the page only has to be built from the three views below.
import page
import ./session

const table_id = "table"

// A table that moved under the pointer would count as part of its drag. And the pot's card is
// shorter than the one before it, so it could scroll a table that's already in view.
live needs_still_table =
  session.current.gesture is not none or session.is_pointer_down or @is_simmering

live is_simmering = session.current.stage == :simmering

// The parts whose height changes with the roll. The page is centered, and may be scrolled to its
// end, so even one that's beside the table or below it can move it.
pub type Part = pins | card

// The room that each part keeps while the table has to be still.
var heights = Map<Part, F64>()

fn measure() {
  for part in Part.all {
    if page.rect("#{part.name}") is some(box) { @heights[part] = box.height }
  }
}

// A file's task starts before the page is drawn again, so this sees the parts as they were before
// the press or the pot changed them.
task measure_before_changing {
  run while @needs_still_table

  measure()
}

// The old heights don't suit a new window, so the parts are let loose for one draw.
task measure_after_resizing {
  loop {
    await Window.wait_for(["resize"])
    @heights.clear()
    await next_draw()
    measure()
  }
}

// On a phone, Simmer it is far below the table.
task show_the_pot {
  run while @is_simmering

  Window.scroll_into_view(table_id)
}

// The whole page, which doesn't grow when a part spills out of its room.
pub view Frame(children: view(), ...main) {<main ...>children()</main>}

// What's brought into view when simmering begins.
pub view Table(children: view()) {
  <div id={table_id}>children()</div>
}

pub view Room(part: Part, children: view()) {
  <div
    id={part.name}
    class="room"
    class.kept={@needs_still_table and @heights.has(part)}
    style.--kept-height="{@heights.get(part) else 0.0}px"
  >
    children()
  </div>
}
