// The Undo that follows a Done, whether that was a step's or a warning's.
import widgets/toasts
import ../../src/checklist
import ../../src/moves { Step }

pub action offer(home_id: Text, step: Step, name: Text) {
  overlap if running

  var is_wanted = await toasts.show_with_button("Moved {name}.", "Undo", kind: :success)

  // The step has left the list, so a toast is the only place to try again.
  while is_wanted {
    doubt = await try_undo(home_id, step, name) else return
    is_wanted = await toasts.show_with_button(doubt, "Undo", kind: :error, duration: 0s)
  }
}

// Returns what to say if the server didn't answer. It's safe to try again, since an Undo is refused
// once its things have moved.
fn try_undo(home_id: Text, step: Step, name: Text) -> Text? {
  await Server.checklist.undo(home_id, step) catch error {
    match error.kind {
      :unreachable => return "That wasn't undone, so {name} is still recorded as moved."
      :uncertain => return "That may not have been undone. Check where {name} is recorded."
      else => fail error
    }
  }

  none
}
