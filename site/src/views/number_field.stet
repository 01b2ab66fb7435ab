import page
import ../state

// `before` is what the field showed as the typing began.
data Typing { text: Text, before: Text }

// A field that only passes on what `read` accepts. It shows `rule` beside any other text.
//
// Both follow the typing. If they waited for the field to be left, the rule or a warning would
// appear between a press and its release, and move the button that was pressed.
pub view NumberField<T: Owned + Copy + Equal>(
  label: Str,
  shown: Str,
  rule: Str,
  read: fn(Str) -> T?,
  on.pick: T,
  ...input,
) {
  var id = page.uuid()
  var typing: Typing? = none

  live is_refused = @typing is some(typed) and read(typed.text) is none

  // Once anything else changes the plan, such as Start over or another tab, what was typed is out
  // of date, so the field shows the plan's number again. Each key starts this afresh, after making
  // its own change, so that the typing doesn't end itself.
  action forget_typing_at_next_change() {
    restart if running

    after_key = copy state.plan
    await until state.plan != after_key
    @typing = none
  }

  // Text that's refused takes back the numbers on the way to it, so 999 doesn't leave 99.
  fn enter(text: Str) {
    before: Text = @typing?.before else shown
    wanted = if read(text) is none { read(before) } else { read(text) }
    if wanted is some(number) and wanted != read(shown) { on.pick(number) }
    @typing = Typing { text, before }
    forget_typing_at_next_change()
  }

  // Outside a form, text that isn't a number would also get a notice at the foot of the window.
  <form novalidate on.submit={}>
    <label>
      {label}
      <input
        type="number"
        aria-invalid={@is_refused}
        aria-describedby={if @is_refused { "rule-{@id}" }}
        value={@typing?.text else shown}
        on.input={enter(value)}
        on.change={if not @is_refused { @typing = none }}
        ...
      />
    </label>
    if @is_refused {
      <small class="field-error" id="rule-{@id}" role="alert">{rule}</small>
    }
  </form>
}
