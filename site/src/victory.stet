// The dialog at the end of a forest.
import icons { Icon }
import widgets/dialog { Dialog }
import ./arrival { Keep }
import ./navigation
import ./play
import ./progress
import ./puzzles/all { puzzles }
import ./rules/scores { most_stars }
import ./screens
import ./venue { Venue }
import ./words

pub view Victory() {
  live changes = play.attempt.changes

  <Dialog class="victory" aria-label="Home together" on.close={screens.close()}>
    <Stars count={scores.stars(@changes, play.here.par)}/>
    <h2>"Home together"</h2>
    <p class="summary">{words.win_summary(@changes, play.here.par)}</p>
    if play.best is some(best) and best < @changes {
      <p class="summary">"Your best here is {best}."</p>
    }
    if play.here.origin is :given(_) and progress.total_stars == puzzles.size * most_stars {
      <p class="summary">"You've won every star. The whole river is yours."</p>
    }
    <footer>
      <button on.click={navigation.enter(play.here)}>"Play again"</button>
      <Onward takes_focus={true}/>
    </footer>
  </Dialog>
}

pub view Onward(takes_focus: Bool = false) {
  match play.here.origin {
    :given(index) if index + 1 < puzzles.size => {
      <button
        class="primary"
        on.click={navigation.enter(Venue.given(index + 1))}
        autofocus={takes_focus}
      >
        "Next forest"<Icon name={icons.arrow_right}/>
      </button>
    }
    :mine(key, _) => <BackToMaker id={key} class="primary" autofocus={takes_focus}/>
    :link(_) => <Keep takes_focus={takes_focus}/>
    :given(_) => {
      <button class="primary" on.click={screens.show(:atlas)} autofocus={takes_focus}>
        "See all the forests"<Icon name={icons.arrow_right}/>
      </button>
    }
  }
}

pub view BackToMaker(id: Str, ...button) {
  <button on.click={navigation.open_maker(id)} ...>
    <Icon name={icons.pencil}/>"Back to the maker"
  </button>
}

pub view Stars(count: Int) {
  <span class="stars" role="img" aria-label="{count} of {most_stars} stars">
    for star in 0..most_stars {
      <span class.earned={star < count}><Icon name={icons.star}/></span>
    }
  </span>
}
