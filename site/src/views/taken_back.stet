// The notice that a change has taken back earlier decisions.
import widgets/toasts

// `sentence` is given a phrase such as "2 corrections". If none were taken back, nothing is shown.
pub fn tell_taken_back(many: Int, noun: Str, sentence: fn(Str) -> Text) {
  if many > 0 {
    toasts.show(sentence(many.with_noun(noun, "{noun}s")), kind: :warning)
  }
}
