// The list that an order is chosen from, and the note of it on the card.
import icons { Icon }
import widgets/dialog
import ./bests { full_marks }
import ./kept_bests
import ./rules/orders { Order }
import ./rules/ties { newton, snug_tension }
import ./session

table title(order: Order) -> Str {
  :old_string   => "Last year's string"
  :split_leaf   => "A split leaf"
  :brittle_leaf => "A brittle leaf"
  :hurried      => "Tied in a hurry"
  :altar        => "For the altar"
}

// The figures come from the order itself, so that the card stays true when one is changed.
fn difference(order: Order) -> Text {
  string = order.string_kind
  match order {
    :old_string => "A tie snaps past {string.snaps_past} newtons, on the table or in the pot. "
      + "Snug is {snug_tension / newton} to {string.snug_up_to}."
    :split_leaf => "Water gets in where the roll goes more than {order.leaf.longest_sealed} mm "
      + "without a firm tie."
    :brittle_leaf => "It can't be rolled, so Roll is disabled."
    :hurried => "All {in_words(order.ready_tied.size)} come already tied and snug, "
      + "at {listed(order.ready_tied)} mm."
    :altar => "Last year's string and a split leaf together."
  }
}

fn in_words(count: Int) -> Text {
  words = ["two", "three", "four", "five", "six", "seven", "eight", "nine"]
  if words.get(count - 2) is some(word) { word } else { "{count}" }
}

fn listed(numbers: [Int]) -> Text {
  var list = ""
  for i, number in numbers {
    if i > 0 {
      list.add(if i == numbers.size - 1 { " and " } else { ", " })
    }

    list.add("{number}")
  }

  list
}

var is_open = false

data Click { x: F64, y: F64, time_stamp: F64 }

var last_choice: Click? = none

fn choose(order: Order, event: PointerEvent) {
  session.start_order(order)
  @is_open = false
  @last_choice = Click { x: event.client_x, y: event.client_y, time_stamp: event.time_stamp }
}

// The list lies over the roll, which would take the rest of a double click as a press.
pub fn is_rest_of_choice(event: PointerEvent) -> Bool {
  click = @last_choice else return false
  pixels_away = (event.client_x - click.x).hypot(event.client_y - click.y)
  event.time_stamp - click.time_stamp < 500.0 and pixels_away < 12.0
}

pub view OrdersButton(...button) {
  <button ... on.click={@is_open = true}><Icon name={icons.scroll_text}/>"Orders"</button>
}

pub view OrderList() {
  if @is_open {
    <dialog.Dialog class="order-list" aria-label="Bà's orders" on.close={@is_open = false}>
      <h2>"Bà's orders"</h2>
      <ul class="orders">
        for order in Order.all { <OrderRow order={order}/> }
      </ul>
      <footer><button on.click={@is_open = false}>"Close"</button></footer>
    </dialog.Dialog>
  }
}

view OrderRow(order: Order) {
  live is_locked = kept_bests.current.is_locked(order)
  live best = kept_bests.current.get(order)

  <li>
    <button disabled={@is_locked} on.click={choose(order, event)}>
      if @is_locked { <Icon name={icons.lock}/> }
      {title(order)}
    </button>
    <b class="best" class.full={@best == full_marks}>
      if @best is some(score) { "{score} of {full_marks}" } else { "No marks yet" }
    </b>
    <p>{difference(order)}" "<span class="muted">"{order.strings} strings."</span></p>
    if @is_locked {
      <p class="locked">"Locked until the other four each have 4 of 4."</p>
    }
  </li>
}

pub view OrderNote(order: Order) {
  <div class="order">
    <b>{title(order)}</b>
    <p>{difference(order)}</p>
    if session.current.parcel.ties.strings() is some(strings) {
      <p class="strings" role="status">
        "Strings: {strings.spare} spare, {strings.tied} tied, {strings.lost} lost"
      </p>
    }
  </div>
}
