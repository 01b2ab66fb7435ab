import page
import ../state

// A field that only passes on what `read` accepts. It shows `rule` beside any other text.
pub view NumberField<T: Owned + Copy>(
  label: Str,
  shown: Str,
  rule: Str,
  read: fn(Str) -> T?,
  on.pick: T,
  ...input,
) {
  var id = page.uuid()
  var typed: Text? = none

  // This follows the typing. If it waited for the field to be left, the rule would appear between
  // a press and its release, and move the button that was pressed.
  live is_refused = @typed is some(text) and read(text) is none

  task forget_typing {
    restart on state.plan

    @typed = none
  }

  fn enter(text: Str) {
    number = read(text) else return
    @typed = none
    on.pick(number)
  }

  // Outside a form, text that isn't a number would also get a notice at the foot of the window.
  <form novalidate on.submit={}>
    <label>
      {label}
      <input
        type="number"
        aria-invalid={@is_refused}
        aria-describedby={if @is_refused { "rule-{@id}" }}
        value={@typed else shown}
        on.input={@typed = value}
        on.change={enter(value)}
        ...
      />
    </label>
    if @is_refused {
      <small class="field-error" id="rule-{@id}" role="alert">{rule}</small>
    }
  </form>
}
