// The panel of kept schemes.
import icons { Icon }
import ./adoption
import ./framing
import ./keyboard
import ./layout { SchemesPlace }
import ./rules/comparison { parting_of }
import ./rules/scheme { Letter, Scheme, filing_for }
import ./rules/season { short_date }
import ./schemes
import ./studio
import ./words

live is_needed =
  adoption.ward is not none or not schemes.kept.is_empty() or schemes.removed is not none

// The page offers each of the places, and the window's size chooses one.
pub view SchemeNotes(place: SchemesPlace) {
  if @is_needed and place == layout.size.schemes {
    <section class="schemes" class.under-ruler={place == :under_ruler} tabindex="-1">
      <div class="controls">
        <Keeping/>
        <PencilChoice/>
        if studio.has_pencil { <PartingLine/> }
      </div>
      <div class="rows">
        if not schemes.kept.is_empty() {
          <ul aria-label="Schemes">
            for scheme in schemes.kept { <Row scheme={scheme}/> }
          </ul>
        }
        if schemes.removed is some(scheme) {
          <Removed scheme={scheme}/>
        } else if schemes.kept.is_empty() {
          <p>"Kept schemes go here. Press one to open it."</p>
        }
      </div>
    </section>
  }
}

view Keeping() {
  live refusal = match adoption.ward.map(ward => filing_for(ward.hill, ward.route, schemes.kept)) {
    none => "Adopt a hill and move a pin first."
    some(:usual_pins) => "These are the usual pins. Move one first."
    some(:already_kept(letter)) => "These pins are already kept as {letter.title}."
    some(:full) => "Eight are kept. Remove one first."
    some(:under(_)) => ""
  }

  <header>
    <h2>"Schemes"</h2>
    <button
      class="small"
      disabled={not @refusal.is_empty()}
      aria-describedby="refusal"
      on.click={keep()}
    >
      "Keep this scheme"
    </button>
  </header>
  <p id="refusal">{@refusal}</p>
  if schemes.has_failed {
    <p role="alert">"The browser wouldn’t store that, so the list hasn’t changed."</p>
  }
}

fn keep() {
  ward = adoption.ward else return
  focus_row(schemes.keep(ward, words.result_in(studio.current_race, ward.hill)))
}

// The button that filed a scheme can't be pressed again, so the focus goes on to the new row.
fn focus_row(filed: Letter?) {
  if filed is some(letter) { Window.focus("scheme-{letter.name}") }
}

view PencilChoice() {
  <label class="choice">
    "In pencil"
    <select
      value={schemes.in_pencil?.letter.name else "original"}
      on.change={schemes.lay_in_pencil(Letter.from_name(value))}
    >
      <option value="original">"The original race"</option>
      for scheme in schemes.kept {
        <option value={scheme.letter.name}>
          "Scheme {scheme.letter.title}, {scheme.hill.title}"
        </option>
      }
    </select>
  </label>
}

view PartingLine() {
  live parting = parting_of(studio.current_race, studio.pencil_race)

  if @parting is some(parting) {
    <button class="link parting" on.click={framing.show_date(parting.tick)}>
      "The races part on {short_date(parting.tick)}, at {parting.hill.title}"
    </button>
  } else {
    <p class="parting">"The races never part"</p>
  }
}

view Row(scheme: Scheme) {
  live is_on_table = adoption.ward == schemes.ward_of(scheme)

  <li class="scheme" aria-current={@is_on_table}>
    <button
      id="scheme-{scheme.letter.name}"
      class="plain summary"
      aria-label="Open scheme {scheme.letter.title}"
      aria-description="{scheme.hill.title}, {scheme.outcome}"
      title="Open this scheme"
      on.click={keyboard.press_button(event, () => adoption.change_to(schemes.ward_of(scheme)))}
    >
      <b class="letter">{scheme.letter.title}</b>
      <span class="whose">{scheme.hill.title}</span>
      <span class="outcome">{scheme.outcome}</span>
      if @is_on_table { <Icon name={icons.pin}/> }
    </button>
    <button
      class="ghost icon small remove"
      aria-label="Remove scheme {scheme.letter.title}"
      title="Remove this scheme"
      on.click={remove(scheme)}
    >
      <Icon name={icons.x}/>
    </button>
  </li>
}

fn remove(scheme: Scheme) {
  schemes.remove(scheme)
  if schemes.removed == scheme { Window.focus("put-back") }
}

view Removed(scheme: Scheme) {
  <p class="removed">
    <span id="removal">"Scheme {scheme.letter.title} is removed."</span>
    <button
      id="put-back"
      class="small"
      aria-describedby="removal"
      on.click={focus_row(schemes.put_back())}
    >
      "Put back"
    </button>
  </p>
}
