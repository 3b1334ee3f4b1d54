// The tabs that hold the episode's lists.
import widgets/tabs
import ./composition_table { CompositionTable }
import ./cue_table { CueTable }
import ./recut_log { RecutLog }

table Section  | label: Str {
  cues         | "Cues"
  compositions | "Compositions"
  recuts       | "Recuts"
}

pub view Workspace() {
  var section = Section.cues

  <section class="panel stack workspace">
    <tabs.Tabs
      id="sections"
      aria-label="Sections"
      items={Section.all}
      selected={@section}
      on.select={@section = value}
    >
      view label(item) { {item.label} }
    </tabs.Tabs>
    <tabs.Panel id="sections" class="stack">
      match @section {
        :cues => <CueTable/>
        :compositions => <CompositionTable/>
        :recuts => <RecutLog/>
      }
    </tabs.Panel>
  </section>
}
