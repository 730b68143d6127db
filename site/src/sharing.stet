// The button that shares a made forest, and the dialog that shows its link.
import browser
import icons { Icon }
import widgets/dialog { Dialog }
import ./rules/link
import ./rules/made { Made }
import ./verdicts

pub view Share(forest: Made) {
  var address: Text? = none
  var outcome = ""

  action share() {
    restart if running

    whole = "{window.location.origin}{window.location.pathname}#{link.write(forest)}"
    @address = whole
    @outcome = ""
    @outcome = if await Clipboard.write(whole) {
      "Copied. Whoever opens it can play this forest, and keep it."
    } else {
      "This browser wouldn't copy it. Select it, and copy it yourself."
    }
  }

  <button disabled={verdicts.par_of(forest.design) is none} on.click={share()}>
    <Icon name={icons.share_2}/>"Share"
  </button>
  if @address is some(shown) {
    <Dialog class="brief" aria-label="Share the forest" on.close={@address = none}>
      <h2>"Share “{forest.name}”"</h2>
      <textarea aria-label="Link" readonly spellcheck="false" value={shown}></textarea>
      <p role="status">{@outcome}</p>
      <footer><button class="primary" autofocus on.click={@address = none}>"Done"</button></footer>
    </Dialog>
  }
}
