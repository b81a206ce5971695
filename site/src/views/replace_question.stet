// Asks before a form's Save replaces what another tab has saved since the form was opened.
import widgets/dialog

// `newer` says what's on file now, and is none if that has been removed.
pub fn may_replace(newer: Text?) -> Bool {
  await dialog.confirm(
    "This has been changed in another tab",
    detail: if newer is some(text) { "It now says: {text}." } else { "It has been removed." },
    accept: "Save mine instead",
    decline: "Go back",
    is_destructive: true,
  )
}
