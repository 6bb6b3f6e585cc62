// The thread that edits the patch, and compiles each new version.

part of rewire

// Runs the editing thread, of which an engine has one at a time. `edit_patch` is lent the patch as
// it was at the last successful commit, to change and `commit` as often as it likes. Its waits are
// canceled when the engine stops.
//
// When it returns or fails, the edits that it hasn't committed are discarded, and this can be
// called again from any thread.
pub fn run_editor<P: Processor, R: Owned, E>(
  engine: port Engine<P>,
  edit_patch: fn(edit Patch<P>) -> R fails E,
) -> R fails E uses tasks {
  editor = Notify.new()
  (last_commit, first_number) =
    engine.begin_editing(editor) else panic("an engine can only have one editor at a time")
  var patch = last_commit.resume<P>(editor, first_number)
  stop = engine.shared_bells().stop
  result = tasks.cancel_when(
    () => edit_patch(edit patch),
    () => { _ = stop.wait_until(() => engine.is_stopped()) },
  ) catch e {
    engine.end_editing(numbers_used(patch, editor, first_number))
    fail e
  }

  engine.end_editing(numbers_used(patch, editor, first_number))
  result
}

// How many processors an editor added, given the patch that it ended with. If it has put another in
// place of its own, the count is lost, so this returns far more than a session could use.
fn numbers_used<P: Owned>(patch: Patch<P>, editor: EditorId, first_number: Size) -> Size {
  if patch.editor == editor { patch.next_number() - first_number } else { 1 << 32 }
}

// Compiles `run_editor`'s patch on this thread, and returns the new version's number. The next
// block to begin will use it. It first waits until the last commit has been adopted, and the
// cleanup thread has collected what that replaced.
//
// Returns none if the engine has stopped. It also does if a cancel or a deadline ends that wait,
// and then the edits stay in the patch for the next commit. It panics if it's given any other
// patch.
pub fn commit<P: Processor>(engine: port Engine<P>, edit patch: Patch<P>) -> Size? uses tasks {
  if not engine.is_edited_by(patch.editor) {
    panic("an engine can only commit the patch that `run_editor` lends")
  }

  if not engine.shared_bells().editor.wait_until(() => engine.can_post()) { return none }

  replace_plan_to_free(engine, none)
  var plan: Plan<P>? = patch.compile(), checkpoint = Frozen.of(patch.checkpoint())
  engine.post(patch.editor, edit plan, edit checkpoint)
  if plan is none { patch.version } else { none }
}
