import widgets/dialog
import widgets/tooltips
import ./arrival { Arrival }
import ./atlas { Atlas }
import ./commands
import ./help { Help }
import ./maker/editing
import ./maker/keys
import ./maker/maker { Maker }
import ./panel
import ./repeats
import ./screens
import ./stage
import ./tools { Tools }
import ./victory { Victory }

view Page() {
  <main
    class="game dark"
    class.making={editing.forest is not none}
    on.mount={repeats.listen()}
    on.keydown={if editing.is_open { keys.press(event) } else { commands.press(event) }}
  >
    <stage.Backdrop/>
    if editing.forest is some(forest) {
      <Maker forest={forest}/>
    } else {
      <panel.Heading/>
      <stage.Stage/>
      <panel.Message/>
      <panel.Controls/>
    }
    <Tools/>
    match screens.current {
      :forest => {}
      :atlas => <Atlas/>
      :help => <Help/>
      :victory => <Victory/>
    }
    <Arrival/>
    <dialog.ConfirmDialog/>
    <tooltips.Tooltips/>
  </main>
}
