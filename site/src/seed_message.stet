// The message that a kernel is in the tin, which goes early if that kernel is renamed.
import widgets/toasts
import ./gardener
import ./rules/names { GivenName }

// A kernel that has just been saved still goes by its given name.
fn wording(given: GivenName) -> Text { "This kernel is in the seed tin as {given}." }

pub fn show(given: GivenName) { toasts.show(wording(given), kind: :success) }

// A plain toast can't be reworded or called back. One from `show_with_button` can be, but it has
// another button and never gives way to later ones. So this finds the message by its words, and
// presses its Dismiss button. That relies on two things that the toasts don't promise:
// - Each toast is a `.toast` that has its message in its text.
// - Each has just one button, so the two have the same position. A `show_with_button` anywhere on
//   the page would break that.
//
// It serves the whole page, since a toast outlasts the bench and another tab may do the renaming.
task dismiss_old_names {
  restart on gardener.nicknames

  // Dismissing one moves up those that are after it, so this starts from the last.
  for position, (text, _) in reverse Window.find(".toast", "") {
    if gardener.nicknames.chosen.any((given, _) => text.contains(wording(given))) {
      Window.click_match(".toast button", position)
    }
  }
}
