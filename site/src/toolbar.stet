// The controls under the table.
import icons { Icon }
import ./kitchen { Tool }
import ./order_list { OrdersButton }
import ./session

table advice(tool: Tool) -> Str {
  :tie     => "Drag down to loop a tie and pull it tight. Drag one up to ease it, or to take it off."
  :squeeze => "Press and hold to squeeze. The rice moves aside, and a dent stays behind."
  :roll    => "Drag up and down to roll out the lumps. A loose tie may wander."
  :move    => "Drag a tie along the roll. It keeps its loop, so mind the fat places."
}

pub view Toolbar() {
  <div class="toolbar">
    <div class="segmented" role="group" aria-label="What your hand does">
      <ToolButton tool={:tie}><Icon name={icons.lasso}/>"Tie"</ToolButton>
      <ToolButton tool={:squeeze}><Icon name={icons.fold_vertical}/>"Squeeze"</ToolButton>
      <ToolButton tool={:roll}><Icon name={icons.move_vertical}/>"Roll"</ToolButton>
      <ToolButton tool={:move}><Icon name={icons.move_horizontal}/>"Move"</ToolButton>
    </div>
    <button
      class="ghost"
      disabled={not session.can_peek}
      aria-pressed={session.shows_inside}
      on.click={session.toggle_inside()}
    >
      <Icon name={icons.eye}/>"Peek inside"
    </button>
    <button class="ghost" disabled={not session.can_undo} on.click={session.undo()}>
      <Icon name={icons.undo_2}/>"Undo"
    </button>
    <button class="ghost" on.click={session.start_new_roll()}>
      <Icon name={icons.leaf}/>"New roll"
    </button>
    <OrdersButton class="ghost"/>
  </div>
  <p class="advice">
    if session.current.stage == :tying { {advice(session.tool)} }
  </p>
}

view ToolButton(tool: Tool, children: view()) {
  <button
    disabled={not session.can_choose(tool)}
    aria-pressed={session.tool == tool}
    on.click={session.choose(tool)}
  >
    children()
  </button>
}
