import widgets/toasts

pub fn copy_text(text: Str, confirmation: Str) {
  if await Clipboard.write(text) {
    toasts.show(confirmation, kind: :success)
  } else {
    toasts.show("Your browser wouldn't copy that. Select it and copy it yourself.", kind: :error)
  }
}
