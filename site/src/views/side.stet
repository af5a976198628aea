// The panel beside the sea.
import widgets/tabs
import ../rules/bench { Bench }
import ../session
import ./ahead { Ahead }
import ./guide { Guide }
import ./patterns
import ./reef_panel { ReefPanel }
import ./shop { Shop }

pub table Panel | title: Str {
  shop          | "Shop"
  ahead         | "Ahead"
  reef          | "Reef"
  guide         | "Guide"
}

pub var panel = Panel.guide

live is_crocheting = session.game.bench is not none

// The reef comes into view when a piece is finished, and the shop when the next is cast on.
task follow_the_game {
  restart on @is_crocheting

  if @is_crocheting {
    @panel = :shop
  } else if not session.game.reef.corals.is_empty() {
    @panel = :reef
  }
}

// The sea shows the reef while its panel is open, which would hide the pattern's sample.
pub fn leave_reef() {
  if @panel == :reef { @panel = :ahead }
}

// Before a piece is cast on, the panels show what it would start with.
live bench_in_view =
  session.game.bench else Bench(patterns.chosen, session.game.reef.starting_kit())

pub view Side() {
  <aside class="side">
    <tabs.Tabs
      id="side"
      aria-label="Panels"
      items={Panel.all}
      selected={@panel}
      on.select={@panel = value}
    >
      view label(tab) { {tab.title} }
    </tabs.Tabs>
    <tabs.Panel id="side" class="panel">
      match @panel {
        :shop => <Shop bench={@bench_in_view}/>
        :ahead => <Ahead bench={@bench_in_view}/>
        :reef => <ReefPanel reef={session.game.reef}/>
        :guide => <Guide/>
      }
    </tabs.Panel>
  </aside>
}
