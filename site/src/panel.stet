// The card beside the table, which says what to do next and how the roll stands.
import icons { Icon }
import ./rules/parcel { simmer_hours, simmer_ticks }
import ./session

pub view Panel() {
  <aside class="panel">
    match session.current.stage {
      :tying => <Tying/>
      :simmering => <Simmering/>
      :cooked => <h2>"It's cooked"</h2>
    }
    <Tally/>
  </aside>
}

view Tying() {
  <h2>"Tie the roll"</h2>
  <p>
    "Bà, your grandmother, has tied the first two. Add four or five more, and pull each until its pin is "
    <em>"snug"</em>". Every one you tighten loads the rest."
  </p>
  <button class="primary" on.click={session.simmer()}><Icon name={icons.flame}/>"Simmer it"</button>
}

view Simmering() {
  live ticks = session.current.parcel.ticks_simmered

  <h2>"Watch the pot"</h2>
  <p>"The rice drinks and swells against the ties. Any that passes 100 newtons will snap."</p>
  <label>
    "Hour {@ticks * simmer_hours / simmer_ticks + 1} of {simmer_hours}"
    <progress max={simmer_ticks} value={@ticks}></progress>
  </label>
}

view Tally() {
  live parcel = session.current.parcel
  live snug_count = @parcel.ties.all.count(tie => tie.fit(session.outline) == :snug)

  <dl class="tally">
    if session.current.stage == :tying {
      <div><dt>"Snug ties"</dt><dd>"{@snug_count} of {@parcel.ties.all.size}"</dd></div>
    } else {
      <div><dt>"Swollen by"</dt><dd>"{(@parcel.swell() - 1000) / 10}%"</dd></div>
    }
    <div><dt>"Portions of rice"</dt><dd>{@parcel.filling.rice.sum().with_commas()}</dd></div>
    <div><dt>"Portions of bean"</dt><dd>{@parcel.filling.bean.sum().with_commas()}</dd></div>
  </dl>
}
