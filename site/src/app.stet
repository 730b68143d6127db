import ./commands
import ./panel
import ./stage

view Page() {
  <main class="game dark" on.keydown={commands.press(event)}>
    <stage.Backdrop/>
    <panel.Heading/>
    <stage.Stage/>
    <panel.Message/>
    <panel.Controls/>
  </main>
}
