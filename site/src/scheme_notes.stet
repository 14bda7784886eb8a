// The panel of kept schemes.
import icons { Icon }
import ./adoption
import ./layout
import ./rules/scheme { Scheme, filing_for }
import ./schemes
import ./studio
import ./words

pub view SchemeNotes() {
  if adoption.ward is not none or not schemes.kept.is_empty() {
    <section class="schemes" class.drawer={layout.has_drawer} tabindex="-1">
      <div class="controls">
        <Keeping/>
      </div>
      <div class="rows">
        if schemes.kept.is_empty() {
          <p>"The schemes that you keep are listed here."</p>
        } else {
          <ul aria-label="Schemes">
            for scheme in schemes.kept { <Row scheme={scheme}/> }
          </ul>
        }
      </div>
    </section>
  }
}

view Keeping() {
  live refusal = match adoption.ward.map(ward => filing_for(ward.hill, ward.route, schemes.kept)) {
    none => "Adopt a hill and move a pin first."
    some(:usual_pins) => "These are the usual pins. Move one first."
    some(:already_kept(letter)) => "These pins are already kept as {letter.title}."
    some(:full) => "Eight are kept. Remove one first."
    some(:under(_)) => ""
  }

  <header>
    <h2>"Schemes"</h2>
    <button
      class="small"
      disabled={not @refusal.is_empty()}
      aria-describedby="refusal"
      on.click={keep()}
    >
      "Keep this scheme"
    </button>
  </header>
  <p id="refusal">{@refusal}</p>
  if schemes.has_failed {
    <p role="alert">"The browser wouldn’t store that, so the list hasn’t changed."</p>
  }
}

fn keep() {
  ward = adoption.ward else return
  _ = schemes.keep(ward, words.result_in(studio.current_race, ward.hill))
}

view Row(scheme: Scheme) {
  live is_on_table = adoption.ward == schemes.ward_of(scheme)

  <li class="scheme" aria-current={@is_on_table}>
    <span class="summary">
      <b class="letter">{scheme.letter.title}</b>
      <span class="whose">{scheme.hill.title}</span>
      <span class="outcome">{scheme.outcome}</span>
      if @is_on_table { <Icon name={icons.pin}/> }
    </span>
  </li>
}
