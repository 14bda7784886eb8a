// The page: a model, a date to drag, and notes beside them.
import ./clock
import ./drawing/camera
import ./drawing/model { Model }
import ./rules/race
import ./rules/season { long_date }
import ./timeline { Timeline }

live usual_race = race.run(race.usual_routes())

view Page() {
  live field = @usual_race.fields[clock.tick]

  <main class="studio light">
    <section class="stage">
      <Model field={@field} camera={camera.following(@field.poses)}/>
      <p class="date">{long_date(clock.tick)}</p>
    </section>
    <Timeline/>
  </main>
}
