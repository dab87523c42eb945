// What's beside the sign while no breakfast is picked.
import widgets/tabs
import ../cafe/history { breakfast_count }
import ../choice { Filter }
import ../selection
import ./regulars { Regulars }
import ./stretches { Stretches }

pub view Welcome() {
  <h1 id="welcome" tabindex="-1">"The Usual " <span>"for Thirty Years"</span></h1>
  <p class="intro">
    "She has served {breakfast_count.with_commas()} breakfasts alone, and each is one dab of paint. "
    "Her arms are the eight stools, from 1997 at the shoulder to 2026 at the tip. "
    "Her head is the takeaway hatch."
  </p>
  <p class="intro"><strong>"Zoom in to see the plates. Pick one to see a life."</strong></p>
  <tabs.Tabs
    id="filter"
    aria-label="Breakfasts to show"
    items={Filter.all}
    selected={choice.filter}
    on.select={selection.filter_by(value)}
  >
    view label(filter) { {filter.label} }
  </tabs.Tabs>
  <tabs.Panel id="filter">
    match choice.filter {
      :everything => <Regulars/>
      :uncollected => <Stretches/>
    }
  </tabs.Panel>
}
