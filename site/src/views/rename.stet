// The button in a saved kernel's entry that asks for its new name.
import browser
import icons { Icon }
import widgets/dialog
import ../gardener
import ../reader
import ../rules/names { GivenName }
import ../rules/nicknames { Refusal }
import ../words/refusals

pub view RenameButton(given: GivenName) {
  var is_asking = false

  <button class="small" on.click={@is_asking = true}><Icon name={icons.pencil}/>"Rename"</button>
  if @is_asking { <Question given={given} on.close={@is_asking = false}/> }
}

view Question(given: GivenName, on.close) {
  var asked_about = gardener.garden
  var typed = gardener.nicknames.name_of(given).as_typed()
  var refusal: Refusal? = none

  fn accept() {
    was_listed = reader.is_listed(:kernel(given))
    @refusal = gardener.rename(@asked_about, given, @typed)

    // The entry may have been searched for by its old name.
    if was_listed { reader.keep_listed(:kernel(given)) }
    if @refusal is none { on.close() } else { Window.focus("new-name") }
  }

  <dialog.Dialog class="rename" aria-labelledby="renaming" on.close={on.close()}>
    <form on.submit={accept()}>
      <h2 id="renaming">"Rename {gardener.nicknames.name_of(given)}"</h2>
      <label>
        "New name"
        <input
          id="new-name"
          dir="auto"
          autofocus
          autocomplete="off"
          aria-invalid={@refusal is not none}
          aria-describedby="refusal"
          value={edit @typed}
          on.mount={element.select()}
        />
      </label>
      <p id="refusal" class="danger" role="alert">
        if @refusal is some(why) { {refusals.explain(why)} }
      </p>
      <footer>
        <button type="button" on.click={on.close()}>"Cancel"</button>
        <button class="primary">"Save name"</button>
      </footer>
    </form>
  </dialog.Dialog>
}
