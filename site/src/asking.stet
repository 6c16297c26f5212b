// How a sheet asks again when something changes under it, and above all when its price rises.
import ./offers { Quote }

// The cost follows other people's bookings, and could rise just before a press. So one that's above
// the accepted cost has to be accepted in turn, while one that isn't is accepted unasked, which
// makes the next rise count from there.
//
// `confirm` draws the button that spends the points, and is told whether the price has risen.
// `is_blocked` holds the question back while something else stands in the way.
pub view PriceCheck(
  latest: Quote,
  cost: Int,
  accepted_cost: Int,
  question: Str,
  is_blocked: Bool = false,
  on.accept: Quote,
  confirm: view(Bool),
) {
  live has_risen = cost > accepted_cost

  task accept_harmless_changes {
    restart on latest, @has_risen

    if not @has_risen { on.accept(latest) }
  }

  if @has_risen and not is_blocked {
    <Question text={question} answer="Accept new price" on.answer={on.accept(latest)}/>
  }
  confirm(@has_risen)
}

pub view Question(text: Str, answer: Str, on.answer) {
  <div class="alert warning tip" role="alert">
    <p>{text}</p>
    <button type="button" class="small" on.click={on.answer()}>{answer}</button>
  </div>
}
