// Last Seen Inside What: a page that tells real sightings of parcels from assumed ones.
import widgets/dialog
import widgets/tabs
import widgets/toasts
import widgets/tooltips
import ./desk
import ./viewing { Panel }
import ./views/clues { Clues }
import ./views/missing { ContainerWarnings, MissingPicker }
import ./views/nesting { Nesting }
import ./views/pasting { DayWarning, NoScans, ScanButtons, ScanEditor }
import ./views/places { Places }
import ./views/scan_table { ScanTable }
import ./views/suggested
import ./views/supposing
import ./views/timeline { Timeline }
import ./views/trail { Trail }
import ./views/trials { Trials }

// Only the scan editor, loading the sample and undoing those can replace the scans.
claim never uses desk.change_log except [pasting.Editor]
claim never uses desk.open except [pasting.Editor, pasting.load_sample]

// A parcel only joins or leaves the missing ones when the clerk names it or picks it.
claim never uses desk.change_missing except [
  missing.choose,
  missing.ContainerWarnings,
  trail.ItemTrail,
]

// A suggestion only becomes a theory when the clerk keeps it.
claim never uses desk.suppose except [supposing.suppose, trials.restart_at, suggested.keep]

// Nothing else is saved but by these, so a new way to test a theory can't go around them.
claim never uses Storage.set except [
  desk.open,
  desk.change_log,
  desk.change_missing,
  desk.mark_searched,
  desk.suppose,
  desk.forget,
  desk.dismiss,
  desk.restore,
]

view Page() {
  <div class="app">
    <header class="masthead">
      <img src="/icon.svg" alt="" width="34" height="34"/>
      <hgroup>
        <h1>"Last Seen Inside What"</h1>
        <p>"Tracking says the parcel arrived. Was it scanned, or only its truck?"</p>
      </hgroup>
      <ScanButtons/>
    </header>
    if desk.moments.is_empty() { <NoScans/> } else { <Workspace/> }
    <ScanEditor/>
    <dialog.ConfirmDialog/>
    <toasts.ToastList/>
    <tooltips.Tooltips/>
  </div>
}

view Workspace() {
  <main>
    <div class="across">
      <DayWarning doubt={desk.pasted.day_doubt}/>
      <ContainerWarnings/>
      <Timeline/>
    </div>
    <section class="panel" aria-label="Outline"><Nesting/></section>
    <Evidence/>
    <section class="panel result" aria-label="Where to search">
      <div class="scrolls"><MissingPicker/><Places/></div>
    </section>
  </main>
}

view Evidence() {
  <section class="panel">
    <tabs.Tabs
      id="evidence"
      class="tabs"
      aria-label="Evidence"
      items={Panel.all}
      selected={viewing.panel}
      on.select={viewing.show_panel(value)}
    >
      view label(panel) {
        {panel.title}
        count = desk.inquiry.theories.size
        if panel == :theories and count > 0 { " ({count})" }
      }
    </tabs.Tabs>
    <tabs.Panel id="evidence" class="scrolls" key={viewing.panel}>
      match viewing.panel {
        :clues => <Clues/>
        :trail => <Trail/>
        :theories => <Trials/>
        :scans => <ScanTable/>
      }
    </tabs.Panel>
  </section>
}
