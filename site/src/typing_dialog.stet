// A dialog round a form that words are typed in.
import router
import widgets/dialog
import widgets/dialog { Dialog }

const question = "Discard what you've typed?"

// Escape, a click outside and a reload can each be a slip, so they ask first if there's typing.
pub view TypingDialog(label: Str, has_typing: Bool, on.close, children: view()) {
  task ask_before_leaving {
    run while has_typing

    await router.ask_before_leaving(question)
  }

  <Dialog
    aria-label={label}
    on.close={
      if not has_typing
          or await dialog.confirm(
            question,
            accept: "Discard",
            decline: "Keep writing",
            is_destructive: true,
          ) {
        await on.close()
      }
    }
  >
    children()
  </Dialog>
}
