import widgets/tooltips
import ./atlas { Atlas }
import ./commands
import ./panel
import ./screens
import ./stage
import ./victory { Victory }

view Page() {
  <main class="game dark" on.keydown={commands.press(event)}>
    <stage.Backdrop/>
    <panel.Heading/>
    <stage.Stage/>
    <panel.Message/>
    <panel.Controls/>
    <panel.Tools/>
    match screens.current {
      :forest => {}
      :atlas => <Atlas/>
      :victory => <Victory/>
    }
    <tooltips.Tooltips/>
  </main>
}
