// Asking a curator about typing that they haven't saved. Leaving its leaf asks, and so does signing
// out, which erases it from every leaf and tab. Signing out from the leaf itself asks only once.
import drafts
import form_state
import router
import widgets/dialog

// The typing form's id, and the name that browsers have stored its drafts under.
pub const form_name = "transcription"

pub fn is_on_screen() -> Bool { form_state.is_dirty(form_name) }

// TranscribeScreen runs this while `is_on_screen`. It asks at a sign-out too.
pub fn ask_before_leaving() {
  await router.ask_before_leaving(
    "Leave without saving what you've typed? Signing out erases all unsaved text, on any leaf."
  )
}

// Asks about typing on other leaves and tabs, unless `ask_before_leaving` is about to.
pub fn allows_sign_out() -> Bool {
  if drafts.all.is_empty() or is_on_screen() { return true }
  await dialog.confirm(
    "Sign out, and erase your unsaved text?",
    detail: "You've typed on a leaf and haven't saved it. That text is only in this browser.",
    accept: "Erase and sign out",
    is_destructive: true,
  )
}
