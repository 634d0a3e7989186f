// What's shown once there are two sheets to compare.
import widgets/tabs
import ../session
import ./all_lines { AllLines }
import ./cards { Cards }
import ./corrections { Corrections }
import ./recount { RecountList }
import ./summary { Summary }

table Tab     | label: Str {
  explain     | "Explain"
  corrections | "Corrections"
  recount     | "Recount"
  lines       | "All lines"
}

fn count_on(tab: Tab) -> Int {
  match tab {
    :explain => session.proposal.offers.size
    :corrections => session.ledger.confirmed.size
    :recount => session.to_recount.size
    :lines => session.lines.size
  }
}

pub view Workspace() {
  var selected = Tab.explain

  <main class="workspace">
    <Summary/>
    <tabs.Tabs
      id="work"
      aria-label="Steps"
      items={Tab.all}
      selected={@selected}
      on.select={@selected = value}
    >
      view label(tab) {
        "{tab.label} " <span class="tally">{count_on(tab).with_commas()}</span>
      }
    </tabs.Tabs>
    <tabs.Panel id="work">
      match @selected {
        :explain => <Cards on.finish={@selected = :recount}/>
        :corrections => <Corrections/>
        :recount => <RecountList/>
        :lines => <AllLines/>
      }
    </tabs.Panel>
  </main>
}
