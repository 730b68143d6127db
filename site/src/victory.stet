// The dialog at the end of a forest.
import icons { Icon }
import widgets/dialog { Dialog }
import ./play
import ./progress
import ./puzzles/all { puzzles }
import ./rules/scores { most_stars }
import ./screens
import ./words

pub view Victory() {
  live changes = play.attempt.changes

  <Dialog class="victory" aria-label="Home together" on.close={screens.close()}>
    <Stars count={scores.stars(@changes, play.puzzle.par)}/>
    <h2>"Home together"</h2>
    <p class="verdict">{words.verdict(@changes, play.puzzle.par)}</p>
    if progress.best_in(play.puzzle) is some(best) and best < @changes {
      <p class="verdict">"Your best here is {best}."</p>
    }
    if progress.total_stars == puzzles.size * most_stars {
      <p class="verdict">"You've won every star. The whole river is yours."</p>
    }
    <footer>
      <button on.click={screens.enter_forest(play.index)}>"Play again"</button>
      <Onward autofocus/>
    </footer>
  </Dialog>
}

pub view Onward(...button) {
  live is_last = play.index + 1 == puzzles.size

  <button
    class="primary"
    on.click={if @is_last { screens.show(:atlas) } else { screens.enter_forest(play.index + 1) }}
    ...
  >
    if @is_last { "See all the forests" } else { "Next forest" }
    <Icon name={icons.arrow_right}/>
  </button>
}

pub view Stars(count: Int) {
  <span class="stars" role="img" aria-label="{count} of {most_stars} stars">
    for star in 0..most_stars {
      <span class.earned={star < count}><Icon name={icons.star}/></span>
    }
  </span>
}
