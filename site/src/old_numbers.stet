// What's entered in a dialog counts as chosen when that opened. So a dialog that names bars sends
// the numbering that it opened in, and the server refuses them if there's been another since.

// `numbering` is the song's present one.
pub helper dialog_numbering(numbering: Int) {
  pub var at_opening = numbering
  pub live is_old = numbering != @at_opening
}

pub view OldNumbersAlert(numbers: dialog_numbering) {
  if numbers.is_old {
    <p class="alert warning" role="alert">
      "The bars have been renumbered since you opened this. To use the new numbers, cancel and start again."
    </p>
  }
}
