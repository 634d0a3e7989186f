// The question that comes before many corrections are made at once.
import widgets/dialog
import widgets/toasts
import ../rules/explanation { Explanation }
import ../rules/worth
import ../session
import ./amounts { money }

pub table Batch | yes: Str       | done: Str {
  likely_cards  | "Confirm them" | "confirmed"
  acceptances   | "Yes, accept"  | "accepted"
}

fn question(batch: Batch, many: Int) -> Text {
  match batch {
    :likely_cards => "Confirm {many} likely cards in full?"
    :acceptances => "Accept {many.with_noun("line", "lines")}?"
  }
}

fn detail(batch: Batch, gains: Str, losses: Str) -> Text {
  match batch {
    :likely_cards => "Together they bring gains of {gains} and losses of {losses}."
    :acceptances => "{losses} will be written off, and {gains} written in."
  }
}

// Another tab can dismiss a card, or bring one back, without changing the ledger.
fn fits_the_cards(batch: Batch, explanations: [Explanation]) -> Bool {
  match batch {
    // The yes was to these very cards, and their figures hold whether or not they're still waiting.
    :likely_cards => true
    // Which lines are taken depends on which have a card waiting, and one that has must be left.
    :acceptances => session.to_accept == explanations
  }
}

pub action confirm(batch: Batch, explanations: List<Explanation>) {
  skip if running

  asked_about = copy session.ledger
  (gains, losses) = worth.gains_and_losses(asked_about, explanations)
  figures = detail(batch, money(gains, session.currency), money(losses, session.currency))
  if not await dialog.confirm(
    question(batch, explanations.size),
    detail: figures,
    accept: batch.yes,
  ) {
    return
  }

  // The yes was to those figures, which may no longer be true.
  if session.ledger == asked_about and fits_the_cards(batch, explanations) {
    session.confirm(explanations)
  } else {
    toasts.show(
      "The count has changed in another tab, so nothing was {batch.done}.",
      kind: :warning,
    )
  }
}
