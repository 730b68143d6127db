// The button and the dialog that write, change or clear a made forest's advice.
import icons { Icon }
import ../form { FormDialog }
import ../library
import ../rules/made { Advice, longest_advice }
import ../words

pub view Advise(id: Str, advice: Advice?) {
  var is_open = false

  <button on.click={@is_open = true}><Icon name={icons.message_square_text}/>"Advice"</button>
  if @is_open {
    <AdviceDialog id={id} advice={advice} on.close={@is_open = false}/>
  }
}

view AdviceDialog(id: Str, advice: Advice?, on.close) {
  var typed: Text = advice else ""
  var refusal: Text? = none

  fn save() {
    accepted = made.advice_from(@typed) catch too_long {
      @refusal = "Advice has at most {longest_advice} characters. That was {too_long.characters}."
      return
    }

    library.advise(id, accepted)
    on.close()
  }

  <FormDialog title="The forest's advice" refusal={@refusal} on.save={save()} on.close={on.close()}>
    <label>
      "Shown under the name"
      <textarea
        autofocus
        placeholder={words.usual_advice}
        value={edit @typed}
        on.keydown.enter.prevent={save()}
      ></textarea>
    </label>
  </FormDialog>
}
