// The dialog in which to choose a forest.
import icons { Icon }
import widgets/dialog { Dialog }
import ./my_forests { CopyButton, MyForests }
import ./navigation
import ./progress
import ./puzzles/all { puzzles }
import ./rules/scores { most_stars }
import ./screens
import ./stage { Thumbnail }
import ./venue { Venue }
import ./victory { Stars }

pub view Atlas() {
  <Dialog class="atlas" aria-label="Forests" on.close={screens.close()}>
    <header>
      <h2>"Forests"</h2>
      <p id="total">"{progress.total_stars} of {puzzles.size * most_stars} stars"</p>
      <button
        class="small"
        on.click={
          Window.focus("my-forests")
          Window.scroll_into_view("my-forests")
        }
      >
        "My forests"
      </button>
      <button class="icon ghost" aria-label="Close" on.click={screens.close()}>
        <Icon name={icons.x}/>
      </button>
    </header>
    <ol>
      for index in 0..puzzles.size {
        <li><Card index={index}/><CopyButton forest={puzzles[index].as_made()}/></li>
      }
    </ol>
    <MyForests/>
  </Dialog>
}

view Card(index: Int) {
  live forest = puzzles[index]
  live is_open = navigation.showing == :game(:given(index))

  <button
    class="plain"
    aria-current={@is_open}
    autofocus={@is_open}
    on.click={navigation.choose(Venue.given(index))}
  >
    <Thumbnail design={@forest.design()} light={@forest.hour}/>
    <strong>"{index + 1}. {@forest.name}"</strong>
    <small>
      if progress.best_in(@forest) is some(best) {
        "Best {best}, par {@forest.par}"
      } else {
        "Par {@forest.par}"
      }
    </small>
    <Stars count={progress.stars_in(@forest)}/>
  </button>
}
