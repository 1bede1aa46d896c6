// Marking a delivery REMOVED.
part of app

pub fn App.remove_delivery(edit self, position: Size, load: Load, save: Save) {
  outcome = @save_and_reload(:remove(Removal(@kitchen.deliveries, position)), load, save)
  @after_removal(outcome)
}

// It needs no receipt, since the list now shows it as REMOVED.
fn App.after_removal(edit self, outcome: Outcome) {
  if problem_words(outcome, verb: "removed", noun: "removal") is some(problem) {
    @warning = problem
  }
}
