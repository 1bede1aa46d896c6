// What letting in, moving and removing share. Each calls `save_and_reload`, and passes the outcome
// to its own `after_` method, which records what she has to be told.
part of app

// Reads the kitchen's files.
pub type Load = fn() -> Kitchen fails Mistake

// Changes the sheet of deliveries.
pub type Save = fn(Change) -> Outcome

// The files are read again whatever the outcome, since a refusal means that they've changed.
fn App.save_and_reload(edit self, change: Change, load: Load, save: Save) -> Outcome {
  outcome = save(change)
  @reload(load)
  outcome
}

// Says what went wrong with a change to a listed delivery, or returns none if it was saved.
fn problem_words(outcome: Outcome, verb: Str, noun: Str) -> Text? {
  claim (result is none) == (outcome is :saved)

  match outcome {
    :saved => none
    :refused(refusal) => "It wasn't {verb}, since {refusal.words}."
    :failed(cause) => "It wasn't {verb}, since that couldn't be saved: {cause}."
    :unconfirmed(cause) => "Its {noun} may not have been saved: {cause}."
  }
}
