// Opens the forest in the page's address, or says why it can't.
import icons { Icon }
import router
import widgets/dialog { Dialog }
import ./library
import ./navigation
import ./play
import ./rules/link
import ./screens
import ./venue { Venue }
import ./verdicts
import ./words

type LinkState = idle | checking | turned_away(reason: Text)

var link_state = LinkState.idle

task follow_link {
  restart on router.fragment()

  @link_state = :idle
  if router.fragment().is_empty() { return }
  screens.close()
  forest = link.read(router.fragment()) else {
    @link_state = :turned_away("It has been cut short or altered. Ask for it to be sent again.")
    return
  }

  @link_state = :checking
  told = await verdicts.work_out(forest.design)
  par = told.as_par() else {
    @link_state = :turned_away("Its forest has no par. {words.verdict(told, forest.design)}")
    return
  }

  @link_state = :idle
  navigation.enter(Venue.made(forest, par))
}

// Otherwise a reload would go back to the link's forest.
pub fn forget_link() {
  if not router.fragment().is_empty() { router.replace("/") }
}

// Until My forests has been read, there's no telling whether the forest is there already.
pub view Keep(takes_focus: Bool = false) {
  <button
    class="primary"
    disabled={library.is_loading}
    autofocus={takes_focus}
    on.click={
      play.keep()
      forget_link()
    }
  >
    <Icon name={icons.bookmark_plus}/>"Keep"
  </button>
}

pub view Arrival() {
  if @link_state != :idle {
    <Dialog class="brief" aria-label="A shared forest" on.close={forget_link()}>
      <div role="status">
        if @link_state is :turned_away(reason) {
          <h2>"That link can't be opened"</h2>
          <p>{reason}</p>
        } else {
          <h2>"A shared forest"</h2>
          <p>"Working out its par…"</p>
        }
      </div>
      <footer><button on.click={forget_link()}>"Close"</button></footer>
    </Dialog>
  }
}
