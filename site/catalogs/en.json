{
  "text: Your earlier try was saved, so this one wasn't sent. Please check.": "Your earlier try was saved, so this press did nothing. Another press will work, if you still want it.",
  "text: Your earlier try may have been saved, so this one wasn't sent. Please check, and try again if you still need to.": "Your earlier try may have been saved, so this press did nothing. Another press will work, if you still want it."
}
