import ./stage { Backdrop, Stage }

view Page() {
  <main class="game dark">
    <Backdrop/>
    <Stage/>
  </main>
}
