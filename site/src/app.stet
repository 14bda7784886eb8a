// The page: a model, a date to drag, and notes beside them.
import ./order { Order }
import ./stage { Stage }
import ./survey { Survey }
import ./timeline { Timeline }

view Page() {
  <main class="studio light">
    <header class="title-block">
      <h1>"The Hills Race South"</h1>
      <p>
        "A hill moves only while the sun is on its brass sundial. Drag the date to run the race."
      </p>
    </header>
    <Stage/>
    <Timeline/>
    <aside class="notes">
      <Order/>
      <Survey/>
    </aside>
  </main>
}
