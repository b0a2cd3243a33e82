// Last Seen Inside What: a page that tells real sightings of parcels from assumed ones.
import ./views/nesting { Nesting }
import ./views/timeline { Timeline }

view Page() {
  <div class="app">
    <header class="masthead">
      <img src="/icon.svg" alt="" width="34" height="34"/>
      <hgroup>
        <h1>"Last Seen Inside What"</h1>
        <p>"Tracking says the parcel arrived. Was it scanned, or only its truck?"</p>
      </hgroup>
    </header>
    <main>
      <Timeline/>
      <section class="panel"><Nesting/></section>
    </main>
  </div>
}
