// The panel about the selected hill.
import icons { Icon }
import ./adoption
import ./framing
import ./keyboard
import ./layout
import ./losses { Losses }
import ./rules/daylight { Theft, stolen_by, worst_thief }
import ./rules/hills { Hill }
import ./rules/season { date_range, last_tick }
import ./rules/standings { standing_of }
import ./studio
import ./words { days }

// On a desk the list keeps still under the pointer. Any other window scrolls to the survey's total,
// and a phone to as much of the survey as will fit.
pub fn open_from_list(hill: Hill) {
  studio.select(hill)
  if layout.size == :phone { Window.scroll_into_view("survey") }
  if layout.size != :desk { Window.scroll_into_view("verdict") }
}

// The pointer isn't on the notes, so even a desk scrolls them, but only as far as the total.
pub fn open_from_model(hill: Hill) {
  studio.select(hill)
  Window.scroll_into_view("verdict")
}

pub view Survey() {
  <section id="survey" class="survey" tabindex="-1">
    if studio.selected is some(hill) {
      <header>
        <h2>"Daylight survey: {hill.title}"</h2>
        <button
          class="ghost icon small"
          aria-label="Close the survey"
          on.click={studio.select(none)}
        >
          <Icon name={icons.x}/>
        </button>
      </header>
      <div class="character">
        <p class="habit">{hill.temper.habit}</p>
        if adoption.ward?.hill != hill {
          <button class="small adopt" on.click={keyboard.press_button(event, () => adopt(hill))}>
            <Icon name={icons.pin}/>
            if adoption.ward is none { "Adopt" } else { "Adopt instead" }
          </button>
        }
      </div>
      <Verdict hill={hill}/>
      if studio.has_pencil { <Losses/> }
      <ol>
        for i, theft in studio.thefts { <Entry number={i + 1} theft={theft}/> }
      </ol>
    } else {
      <h2>"Daylight survey"</h2>
      <p>"Select any hill, on the table or in the list, to see who stole its daylight and when."</p>
      <p>"Then adopt it, move the pins on its route, and see whether you can upset the order."</p>
      <GeneralNotes/>
    }
  </section>
}

view GeneralNotes() {
  <h3>"General notes"</h3>
  <ul>
    <li>"A shadow on the middle of the sundial freezes a hill, crank and all."</li>
    <li>
      "The thief’s shadow is plum, and far darker than any other, "
      "while it’s on the selected hill’s sundial."
    </li>
    <li>"Long stilts clear a shadow, but cost nearly half a hill’s speed. So does wading."</li>
    <li>"Cousins are cut from the same card."</li>
    <li>
      "Slow hills start in front. Any that are still out at the solstice are placed by distance."
    </li>
  </ul>
}

fn adopt(hill: Hill) {
  adoption.adopt(hill)
  framing.choose(:whole_table)
  Window.scroll_into_view("ward")
  framing.bring_into_view()
}

view Verdict(hill: Hill) {
  finish = standing_of(studio.current_race, hill, last_tick).finish else last_tick
  late_ticks = studio.record[finish..].count(thief => thief is not none)

  <p id="verdict" class="verdict">{verdict(hill, studio.thefts, late_ticks)}</p>
}

// The ticks that a hill loses after its finish are told apart, since they cost it no place.
fn verdict(hill: Hill, thefts: [Theft], late_ticks: Int) -> Text {
  worst = worst_thief(thefts) else return "Nobody steals a minute of its daylight."
  relation = if worst.is_cousin_of(hill) { "its own cousin " } else { "" }
  late: Text = if late_ticks == 0 { "" } else { ", including {days(late_ticks)} after its finish" }
  "It loses {days(thefts.sum(theft => theft.ticks))} of sun{late}. "
    + "The worst thief is {relation}{worst.title}, with {days(stolen_by(worst, thefts))}."
}

// Pressing an entry goes to the moment when the theft began.
view Entry(number: Int, theft: Theft) {
  <li>
    <button
      class="plain theft"
      class.now={studio.is_lit(theft)}
      on.click={framing.show_date(theft.first)}
    >
      <span class="balloon">"{number}"</span>
      <span class="thief">{theft.thief.title}</span>
      <span class="when">{date_range(theft.first, theft.last)}</span>
      <span class="lost">{days(theft.ticks)}</span>
    </button>
  </li>
}
