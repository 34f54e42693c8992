// The lower half of the page, which is about the season so far.
import widgets/tabs { Panel, Tabs }
import ./atlas { Atlas }
import ./history { History }
import ./regulars { Regulars }

table Section | title: Str {
  regulars    | "The regulars"
  map         | "The reef"
  logbook     | "The logbook"
}

pub view Reef() {
  var section = Section.regulars

  <section>
    <Tabs
      id="reef"
      aria-label="The season so far"
      items={Section.all}
      selected={@section}
      on.select={@section = value}
    >
      view label(item) { {item.title} }
    </Tabs>
    <Panel id="reef" style.margin-top="0.85rem">
      match @section {
        :regulars => <Regulars/>
        :map => <Atlas/>
        :logbook => <History/>
      }
    </Panel>
  </section>
}
