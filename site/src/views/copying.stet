import widgets/toasts

pub action copy_text(text: Text, confirmation: Text) {
  queue if running

  if await Clipboard.write(text) {
    toasts.show(confirmation, kind: :success)
  } else {
    toasts.show("This browser wouldn’t let the page copy it.", kind: :error)
  }
}
