// The card beside the table, which says what to do next and how the roll stands.
import icons { Icon }
import ./judgment { Checks, Judgment }
import ./order_list { OrderNote, OrdersButton }
import ./rules/checklist { Checklist }
import ./rules/parcel { simmer_hours, simmer_ticks }
import ./rules/ties { breaking_tension, newton }
import ./session

pub view Panel() {
  <aside class="panel" tabindex="-1">
    if session.order is some(order) { <OrderNote order={order}/> }
    match session.current.stage {
      :tying => <Tying/>
      :simmering => <Simmering/>
      :cooked(_) => <Cooked/>
      :sliced(_) => <Sliced/>
    }
    <Tally/>
  </aside>
}

view Tying() {
  live parcel = session.current.parcel
  live checklist = Checklist.of(@parcel)

  <h2>"Tie the roll"</h2>
  <p>
    if session.is_first_roll {
      "Bà, your grandmother, has tied the first two. Add four or five more, "
    } else if session.order is not none {
      "Space the ties along it, "
    } else {
      "This one is all yours. Give it five to seven ties, "
    }
    "and pull each until its pin is "<em>"snug"</em>". "
    "Each one you tighten loads those farther off, and eases a close neighbor."
  </p>
  <Checks checklist={@checklist}/>

  <button class="primary" on.click={session.simmer()}><Icon name={icons.flame}/>"Simmer it"</button>
}

view Simmering() {
  live ticks = session.current.parcel.ticks_simmered

  <h2>"Watch the pot"</h2>
  <p>
    "The rice drinks and swells against the ties. "
    "Any that passes {breaking_tension(session.order) / newton} newtons will snap."
  </p>
  <label>
    "Hour {@ticks * simmer_hours / simmer_ticks + 1} of {simmer_hours}"
    <progress max={simmer_ticks} value={@ticks}></progress>
  </label>
  <button on.click={session.retie()}>"Take it out and retie"</button>
}

view Cooked() {
  <h2>"Slice it open"</h2>
  <p>
    "Drag the knife along the roll from left to right, to see what your ties did to the bean center."
  </p>
  <button class="primary" on.click={session.slice()}>
    <Icon name={icons.slice}/>"Slice it for me"
  </button>
}

view Sliced() {
  if session.current.verdict() is some(verdict) { <Judgment verdict={verdict}/> }
  <div class="row">
    <button on.click={session.retie()}>"Retie this one"</button>
    if session.order is none {
      <button class="primary" on.click={session.start_new_roll()}>"Wrap another"</button>
    } else {
      <OrdersButton class="primary"/>
    }
  </div>
}

view Tally() {
  live parcel = session.current.parcel

  <dl class="tally">
    <div><dt>"Swollen by"</dt><dd>"{(@parcel.swell() - 1000) / 10}%"</dd></div>
    <div><dt>"Portions of rice"</dt><dd>{@parcel.filling.rice.sum().with_commas()}</dd></div>
    <div><dt>"Portions of bean"</dt><dd>{@parcel.filling.bean.sum().with_commas()}</dd></div>
  </dl>
}
