// What a dialog says once its bar numbers are out of date. It sends the numbering that it was
// opened in, so the server refuses them.
pub view OldNumbersAlert(opened_in: Int, numbering: Int) {
  if numbering != opened_in {
    <p class="alert warning" role="alert">
      "The bars have been renumbered since you opened this. To use the new numbers, cancel and start again."
    </p>
  }
}
