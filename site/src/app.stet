import widgets/dialog
import widgets/tooltips
import ./arrival { Arrival }
import ./atlas { Atlas }
import ./commands
import ./help { Help }
import ./maker/maker { Maker }
import ./navigation
import ./panel
import ./repeats
import ./screens
import ./stage
import ./tools { Tools }
import ./victory { Victory }

view Page() {
  <main
    class="game dark"
    class.making={navigation.showing is :maker(_, _)}
    on.mount={repeats.listen()}
    on.keydown={commands.press(event)}
  >
    <stage.Backdrop/>
    if navigation.showing is :maker(key, forest) {
      <Maker id={key} forest={forest}/>
    } else {
      <panel.Heading/>
      <stage.Stage/>
      <panel.Message/>
      <panel.Controls/>
    }
    <Tools/>
    match screens.current {
      :forest => {}
      :atlas => <Atlas/>
      :help => <Help/>
      :victory => <Victory/>
    }
    <Arrival/>
    <dialog.ConfirmDialog/>
    <tooltips.Tooltips/>
  </main>
}
