// The schemes that the browser keeps.
import page
import storage
import ./adoption { Ward }
import ./rules/scheme { Letter, Scheme, filing_for }

// Unlike :local, this area outlasts a crash of the browser.
const area = page.StorageArea.unsent
const prefix = "scheme/"

// This is in letter order, and is only ever what was read back, so it has nothing that wasn't
// stored.
pub var kept = stored()
pub var has_failed = false

live other_tabs = storage.watch(prefix, on.outside_change: read_again())

pub fn ward_of(scheme: Scheme) -> Ward { Ward { hill: scheme.hill, route: scheme.route } }

// Gives the new scheme's letter, if it was kept.
pub fn keep(ward: Ward, outcome: Str) -> Letter? {
  // A tab that has been asleep may not have heard of another's changes.
  read_again()
  :under(letter) = filing_for(ward.hill, ward.route, @kept) else return none
  scheme = Scheme { letter, hill: ward.hill, route: ward.route, outcome }
  if store(letter, scheme.written()) { letter } else { none }
}

// Each letter has its own key, so neither damage to one scheme nor a change to it can touch
// another.
fn key_for(letter: Letter) -> Text { "{prefix}{letter.title}" }

fn stored() -> List<Scheme> {
  Letter.all.filter_map(letter => Scheme.read(letter, try Storage.get(area, key_for(letter))))
}

fn store(letter: Letter, text: Str?) -> Bool {
  @has_failed = not Storage.set(area, key_for(letter), text)
  read_again()
  not @has_failed
}

fn read_again() {
  latest = stored()
  if latest == @kept { return }
  @kept = latest
}
