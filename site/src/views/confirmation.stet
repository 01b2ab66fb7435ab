import widgets/dialog

// The question that a button asks before it replaces something of one's own.
//
// Its view asks it from a task that runs while it's open, so it goes when the view does, and can be
// put again in new words. That task has to do the replacing too, and can't be moved here, since the
// claims in app.stet only count a yes that was given in the same task.
pub helper confirmation() {
  pub var is_open = false

  pub fn open() { @is_open = true }

  pub fn close() { @is_open = false }

  pub fn is_agreed(title: Str, loss: Str, accept: Str) -> Bool {
    answer = await dialog.confirm(
      title,
      detail: loss,
      accept: accept,
      decline: "Keep mine",
      is_destructive: true,
    )
    close()
    answer
  }
}
