// How far the count has been explained, and what has come of it, in money.
import icons { Icon }
import ../rules/stock { Money }
import ../rules/worth { Totals }
import ../session
import ./amounts { gain_or_loss }
import ./tags { OlderSaveWarning, StrayWarning }

fn shown(amount: Money) -> Text { amounts.money(amount, session.currency) }

pub view Summary() {
  live sums = worth.totals(session.ledger)
  live explained = @sums.explained()
  live without_card = worth.totals(session.proposal.if_confirmed).unexplained()
  live on_cards = @sums.unexplained() - @without_card
  live net = @sums.net()

  <section class="summary" aria-label="Summary">
    <div class="figure" id="unexplained">
      <span>"Unexplained"</span>
      <b>{shown(@sums.unexplained())}</b>
      <small>
        <span class="short">"{shown(@sums.missing)} short"</span>", "
        <span class="over">"{shown(@sums.extra)} over"</span>
      </small>
    </div>
    <div class="progress">
      <h1>
        "{session.to_recount.size.with_commas()} of {session.lines.size.with_noun("line", "lines")} still to explain"
      </h1>
      <div class="bar" aria-hidden="true">
        <span class="done" style.flex-grow="{@explained.units}"></span>
        <span class="accepted" style.flex-grow="{@sums.accepted().units}"></span>
        <span class="waiting" style.flex-grow="{@on_cards.units}"></span>
        <span class="left" style.flex-grow="{@without_card.units}"></span>
      </div>
      <ul class="legend">
        <li><i class="done"></i>"{shown(@explained)} explained"</li>
        if @sums.accepted() > 0 {
          <li><i class="accepted"></i>"{shown(@sums.accepted())} accepted"</li>
        }
        <li><i class="waiting"></i>"{shown(@on_cards)} on cards"</li>
        <li><i class="left"></i>"{shown(@without_card)} with no card"</li>
      </ul>
    </div>
    <div class="figure" id="mix-ups">
      <span>"Confirmed mix-ups"</span>
      <b class.short={@net < 0} class.over={@net > 0}>{gain_or_loss(@net, session.currency)}</b>
      <small>"{shown(@sums.gains)} gained, {shown(@sums.losses)} lost"</small>
    </div>
    <CountResult sums={@sums}/>
  </section>
  <OlderSaveWarning/>
  if session.unreadable > 0 {
    <p class="alert warning">
      "{session.unreadable.with_noun("pasted line", "pasted lines")} couldn't be read. Items with such a line aren't in these figures."
      if session.has_stray_problem { <StrayWarning/> }
    </p>
  }
}

view CountResult(sums: Totals) {
  change = sums.book_change()

  <div class="result">
    <p>"Written off " <b>{shown(sums.written_off)}</b></p>
    <p>"Written in " <b>{shown(sums.written_in)}</b></p>
    <p>
      "Net change in book value "
      <b class.short={change < 0} class.over={change > 0}>
        {gain_or_loss(change, session.currency)}
      </b>
    </p>
    if worth.is_closed(session.ledger, session.unreadable) {
      <strong class="badge success"><Icon name={icons.check}/>"The count is closed"</strong>
    }
  </div>
}
