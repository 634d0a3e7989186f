// Where both sheets are pasted. Nothing is saved until they're compared.
import icons { Icon }
import router
import widgets/dialog
import widgets/toasts
import ../reading/numbers { NumberStyle }
import ../sample/sample
import ../session
import ./paste_box { PasteBox }
import ./tags { OlderSaveWarning, StrayWarning }
import ./taken_back { tell_taken_back }

const currencies: List<Text> = [
  "USD", "EUR", "GBP", "CAD", "AUD", "CHF", "SEK", "PLN", "INR", "JPY", "CNY", "BRL", "MXN", "ZAR",
]

fn may_replace_sheets() -> Bool {
  await dialog.confirm(
    "Replace another tab's sheets?",
    detail: "They've changed since you began here. Decisions about lines that differ will be taken back.",
    accept: "Replace them",
    decline: "Keep editing",
    is_destructive: true,
  )
}

// `on.draft` says whether there's anything here that hasn't been saved.
pub view PasteScreen(on.draft: Bool, on.close) {
  var began_with = (session.pasted, session.currency)
  var draft = session.pasted
  var currency = session.currency
  live reading = @draft.read()
  live is_blank = @draft.books.text.is_blank() and @draft.count.text.is_blank()
  live has_draft = @draft != @began_with.0

  task guard_draft {
    restart on @has_draft

    on.draft(@has_draft)
    if @has_draft {
      await router.ask_before_leaving("Leave, and lose what you've pasted?")
    }
  }

  action compare() {
    skip if running

    if @reading.obstacle() is not none { return }
    if (session.pasted, session.currency) != @began_with and not await may_replace_sheets() {
      return
    }

    taken_back = session.compare(@draft, @currency) else return toasts.show(
      "At these costs, the recounts are worth too much to add up.",
      kind: :error,
    )

    tell_taken_back(taken_back, "decision", it => "Took back {it} about lines that changed.")
    await on.close()
  }

  fn try_sample() {
    @draft = sample.storeroom()
    compare()
  }

  <main>
    if session.is_save_unreadable {
      <p class="alert danger">"A count is saved in this browser, but it can't be read."</p>
    }
    if session.is_worth_too_much {
      <p class="alert danger">
        "The saved count is worth too much to add up. Check the cost column."
      </p>
    }
    <OlderSaveWarning/>
    if session.lines.is_empty() {
      <Welcome offers_sample={@is_blank} on.sample={try_sample()}/>
    } else {
      <hgroup>
        <h1>"Edit the sheets"</h1>
        <p>"Your decisions are kept for every line whose figures stay the same."</p>
      </hgroup>
    }
    <div class="sides">
      <PasteBox
        side={:books}
        paste={edit @draft.books}
        found={@reading.books}
        currency={@currency}
      />
      <PasteBox
        side={:count}
        paste={edit @draft.count}
        found={@reading.count}
        currency={@currency}
      />
    </div>
    if @reading.problem_count() > 0 {
      <p class="alert warning">
        "{@reading.problem_count().with_noun("line", "lines")} can't be read. If you go on, any item with such a line is left out of both sheets."
        if @reading.has_stray_problem() { <StrayWarning/> }
      </p>
    }
    <footer>
      <label>
        "Numbers look like"
        <select value={@reading.style} on.change={@draft.style = value}>
          for style in NumberStyle.all { <option value={style.name}>{style.example}</option> }
        </select>
      </label>
      <label>
        "Currency"
        <select value={edit @currency}>
          for code in currencies { <option>{code}</option> }
        </select>
      </label>
      <div class="row end">
        if not @is_blank and @reading.obstacle() is some(why) { <small class="muted">{why}</small> }
        if session.has_figures {
          <button class="outlined" on.click={on.close()}>"Cancel"</button>
        }
        <button class="primary" disabled={@reading.obstacle() is not none} on.click={compare()}>
          "Find explanations"<Icon name={icons.arrow_right}/>
        </button>
      </div>
    </footer>
  </main>
}

view Welcome(offers_sample: Bool, on.sample) {
  <section class="welcome">
    <div class="pitch">
      <h1>"Not everything that's missing is " <mark>"lost"</mark></h1>
      <p>
        "Paste the books and the count. Shortages are paired with the surpluses that explain them, "
        "so you only recount what's left. Nothing leaves your browser."
      </p>
      <button class="outlined" disabled={not offers_sample} on.click={on.sample()}>
        <Icon name={icons.warehouse}/>"Try a sample storeroom"
      </button>
    </div>
    <ul class="examples">
      <Example title="The wrong shelf" short="−24 on B-02" sign="→" over="+24 on B-03"/>
      <Example title="A lookalike code" short="−6 of VB-A54" sign="→" over="+6 of VB-A45"/>
      <Example title="Cartons as singles" short="12 counted" sign="× 100" over="1,200 booked"/>
    </ul>
  </section>
}

view Example(title: Str, short: Str, sign: Str, over: Str) {
  <li>
    <b>{title}</b>
    <span class="short">{short}</span>
    <span class="muted">{sign}</span>
    <span class="over">{over}</span>
  </li>
}
