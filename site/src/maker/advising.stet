// The button and the dialog that write, change or clear a made forest's advice.
import icons { Icon }
import widgets/dialog { Dialog }
import ../library
import ../rules/made { Advice, longest_advice }
import ../words

pub view Advise(id: Str, advice: Advice?) {
  var is_open = false

  <button on.click={@is_open = true}><Icon name={icons.message_square_text}/>"Advice"</button>
  if @is_open {
    <AdviceDialog id={id} advice={advice} on.close={@is_open = false}/>
  }
}

view AdviceDialog(id: Str, advice: Advice?, on.close) {
  var typed: Text = advice else ""
  var refused_length: Int? = none

  fn save() {
    accepted = made.advice_from(@typed) catch refusal {
      @refused_length = refusal.characters
      return
    }

    library.advise(id, accepted)
    on.close()
  }

  <Dialog class="brief" aria-label="The forest's advice" on.close={on.close()}>
    <h2>"The forest's advice"</h2>
    <form on.submit={save()}>
      <label>
        "Shown under the name"
        <textarea
          autofocus
          placeholder={words.usual_advice}
          value={edit @typed}
          on.keydown.enter.prevent={save()}
        ></textarea>
      </label>
      if @refused_length is some(length) {
        <p class="trouble" role="alert">
          "Advice has at most {longest_advice} characters. That was {length}."
        </p>
      }
      <footer>
        <button type="button" on.click={on.close()}>"Cancel"</button>
        <button class="primary">"Save"</button>
      </footer>
    </form>
  </Dialog>
}
