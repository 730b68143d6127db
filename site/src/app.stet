import widgets/tooltips
import ./arrival { Arrival }
import ./atlas { Atlas }
import ./commands
import ./help { Help }
import ./panel
import ./screens
import ./stage
import ./tools { Tools }
import ./victory { Victory }

view Page() {
  <main class="game dark" on.keydown={commands.press(event)}>
    <stage.Backdrop/>
    <panel.Heading/>
    <stage.Stage/>
    <panel.Message/>
    <panel.Controls/>
    <Tools/>
    match screens.current {
      :forest => {}
      :atlas => <Atlas/>
      :help => <Help/>
      :victory => <Victory/>
    }
    <Arrival/>
    <tooltips.Tooltips/>
  </main>
}
