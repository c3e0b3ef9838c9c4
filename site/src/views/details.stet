// The tabs under the plot, which hold the figures behind it.
import widgets/tabs
import ../records
import ./method { Method }
import ./team_table { TeamTable }
import ./van_table { VanTable }
import ./visit_log { VisitLog }

table Topic | label: Str {
  plumbers  | "Plumbers"
  vans      | "Van stock"
  visits    | "Visits"
  method    | "How it works"
}

pub view Details() {
  var topic = Topic.plumbers

  <section class="panel details">
    <tabs.Tabs
      id="details"
      aria-label="The figures"
      items={Topic.all}
      selected={@topic}
      on.select={@topic = value}
    >
      view label(tab) { {tab.label} }
    </tabs.Tabs>
    <tabs.Panel id="details" class="stack">
      match @topic {
        :plumbers => <TeamTable/>
        :vans => <VanTable/>
        :visits => <VisitLog key={records.openings}/>
        :method => <Method/>
      }
    </tabs.Panel>
  </section>
}
