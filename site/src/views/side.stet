// The panel beside the sea.
import widgets/tabs
import ../rules/bench { Bench }
import ../session
import ./ahead { Ahead }
import ./shop { Shop }

pub table Panel | title: Str {
  shop          | "Shop"
  ahead         | "Ahead"
}

pub var panel = Panel.shop

// Before a piece is cast on, the panels show what it would start with.
live bench_in_view =
  session.game.bench else Bench(session.chosen_pattern, session.game.reef.starting_kit())

pub view Side() {
  <aside class="side">
    <tabs.Tabs
      id="side"
      aria-label="Panels"
      items={Panel.all}
      selected={@panel}
      on.select={@panel = value}
    >
      view label(tab) { {tab.title} }
    </tabs.Tabs>
    <tabs.Panel id="side" class="panel">
      match @panel {
        :shop => <Shop bench={@bench_in_view}/>
        :ahead => <Ahead bench={@bench_in_view}/>
      }
    </tabs.Panel>
  </aside>
}
