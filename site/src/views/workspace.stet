// The tabs that hold the episode's lists.
import icons { Icon }
import widgets/tabs
import ../printing
import ../transfer
import ./composition_table { CompositionTable }
import ./cue_table { CueTable }
import ./printed_sheet { PrintedSheet }
import ./recut_log { RecutLog }

table Section  | label: Str {
  cues         | "Cues"
  compositions | "Compositions"
  recuts       | "Recuts"
  sheet        | "Cue sheet"
}

pub view Workspace() {
  var section = Section.cues

  <section class="panel stack workspace">
    <tabs.Tabs
      id="sections"
      class="screen-only"
      aria-label="Sections"
      items={Section.all}
      selected={@section}
      on.select={@section = value}
    >
      view label(item) { {item.label} }
    </tabs.Tabs>
    <tabs.Panel id="sections" class="stack">
      <div class="stack screen-only">
        match @section {
          :cues => <CueTable/>
          :compositions => <CompositionTable/>
          :recuts => <RecutLog/>
          :sheet => <SheetButtons/>
        }
      </div>

      // The sheet is always drawn, so that the browser's own Print gets it from any tab.
      <div class="paper" class.chosen={@section == :sheet}><PrintedSheet/></div>
    </tabs.Panel>
  </section>
}

view SheetButtons() {
  <div class="row">
    <button on.click={printing.print()}><Icon name={icons.printer}/>"Print or save as PDF"</button>
    <button on.click={transfer.download_csv()}><Icon name={icons.download}/>"Download CSV"</button>
  </div>
}
