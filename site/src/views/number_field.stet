import page
import ../rules/plan { Plan }
import ../state

// `before` is what the field showed as the typing began, and `plan` is the one that it has led to.
data Typing { text: Text, before: Text, plan: Plan }

// A field that only passes on what `read` accepts. It shows `rule` beside any other text.
//
// Both follow the typing. If they waited for the field to be left, the rule or a warning would
// appear between a press and its release, and move the button that was pressed.
pub view NumberField<T: Owned + Copy + Equal>(
  label: Str,
  shown: Str,
  rule: Str,
  read: fn(Str) -> T?,
  on.pick: T,
  ...input,
) {
  var id = page.uuid()
  var typing: Typing? = none

  live is_refused = @typing is some(typed) and read(typed.text) is none

  task forget_typing {
    restart on state.plan

    if @typing?.plan != state.plan { @typing = none }
  }

  // Text that's refused takes back the numbers on the way to it, so 999 doesn't leave 99.
  fn enter(text: Str) {
    before: Text = @typing?.before else shown
    wanted = if read(text) is none { read(before) } else { read(text) }
    if wanted is some(number) and wanted != read(shown) { on.pick(number) }
    @typing = Typing { text, before, plan: state.plan }
  }

  // Outside a form, text that isn't a number would also get a notice at the foot of the window.
  <form novalidate on.submit={}>
    <label>
      {label}
      <input
        type="number"
        aria-invalid={@is_refused}
        aria-describedby={if @is_refused { "rule-{@id}" }}
        value={@typing?.text else shown}
        on.input={enter(value)}
        on.change={if not @is_refused { @typing = none }}
        ...
      />
    </label>
    if @is_refused {
      <small class="field-error" id="rule-{@id}" role="alert">{rule}</small>
    }
  </form>
}
