import icons { Icon }
import widgets/dialog
import widgets/shortcuts
import widgets/toasts
import ./bests { Bests }
import ./gauges { Gauges }
import ./kept_bests
import ./keyboard
import ./kitchen { Kitchen }
import ./layout
import ./order_list { OrderList }
import ./panel { Panel }
import ./pull { Pull }
import ./rules/parcel { Parcel }
import ./rules/ties { Ties }
import ./session
import ./sounds
import ./toolbar { Toolbar }
import ./worktop { Worktop }

// Anywhere on the page, ties change only through the kitchen's methods, whose claims cover them.
// `Pull.ending` only tries a loop on a copy of the roll, which it throws away.
claim never uses Ties.add except [Kitchen.press, Kitchen.press_at]
claim never uses Ties.remove except [Kitchen.stop]
claim never uses Ties.set_loop except [Kitchen.tick, Pull.ending]
claim never uses Ties.tick except [Kitchen.tick, Parcel.new, Pull.ending]
claim never uses Ties.new except [Parcel.new]

// Only Undo, Retie, New roll and an order start another kitchen, whose ties could be anywhere.
claim never uses Kitchen.new except [
  session.first_kitchen,
  session.undo,
  session.retie,
  session.start_new_roll,
  session.start_order,
]

// Marks are earned only as time passes in the kitchen, and nothing else is ever saved.
claim never uses Bests.record except [kept_bests.record]
claim never uses kept_bests.record except [session.advance]
claim never uses Storage.set except [kept_bests.record]

view Page() {
  <layout.Frame class="dark" on.keydown={keyboard.press_on_page(event)}>
    <header>
      <hgroup>
        <h1>"Tying a Soft Rice Cake"</h1>
        <p><span lang="vi">"Bánh tét"</span>", sticky rice and mung bean in a banana leaf"</p>
      </hgroup>
      <button
        class="ghost icon"
        aria-label="Sound"
        aria-pressed={sounds.is_on}
        on.click={sounds.toggle()}
      >
        <Icon name={if sounds.is_on { icons.volume_2 } else { icons.volume_x }}/>
      </button>
      <KeysHelp/>
    </header>
    <section class="bench" aria-label="The table">
      <layout.Table>
        <layout.Room part={:pins}>
          if session.current.stage is not :sliced(_) { <Gauges/> }
        </layout.Room>
        <Worktop/>
      </layout.Table>
      <Toolbar/>
    </section>
    <layout.Room part={:card}><Panel/></layout.Room>
    <OrderList/>
    <toasts.ToastList/>
  </layout.Frame>
}

view KeysHelp() {
  var is_open = false

  <button class="ghost" aria-label="Keys" on.click={@is_open = true}>
    <Icon name={icons.keyboard}/><span class="wide-only">"Keys"</span>
  </button>
  if @is_open {
    <dialog.Dialog aria-label="Keys" on.close={@is_open = false}>
      <h2>"Keys"</h2>
      <p>"Press Tab until the roll has the focus, and then:"</p>
      <shortcuts.Sheet commands={keyboard.roll_commands}/>
      <p>
        "With Move, Down takes hold of the tie at the marker. "
        "Left and Right then move it 5 mm at a time, and Enter lets go."
      </p>
      <p>"Anywhere on the page:"</p>
      <shortcuts.Sheet commands={keyboard.page_commands}/>
      <footer><button on.click={@is_open = false}>"Close"</button></footer>
    </dialog.Dialog>
  }
}
