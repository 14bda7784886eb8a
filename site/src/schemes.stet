// The schemes that the browser keeps.
import page
import storage
import ./adoption { Ward }
import ./rules/scheme { Letter, Scheme, filing_for }

// Unlike :local, this area outlasts a crash of the browser.
const area = page.StorageArea.unsent
const prefix = "scheme/"

// This is in letter order, and is only ever what was read back, so it has nothing that wasn't
// stored.
pub var kept = stored()
pub var has_failed = false

// The scheme that this tab can put back, until the list next changes.
pub var removed: Scheme? = none

// The scheme that this tab has in pencil, or none for the original race.
pub var in_pencil: Scheme? = none

live other_tabs = storage.watch(prefix, on.outside_change: read_again())

pub fn ward_of(scheme: Scheme) -> Ward { Ward { hill: scheme.hill, route: scheme.route } }

// Gives the new scheme's letter, if it was kept.
pub fn keep(ward: Ward, outcome: Str) -> Letter? {
  // A tab that has been asleep may not have heard of another's changes.
  read_again()
  :under(letter) = filing_for(ward.hill, ward.route, @kept) else return none
  scheme = Scheme { letter, hill: ward.hill, route: ward.route, outcome }
  if store(letter, scheme.written()) { letter } else { none }
}

pub fn remove(scheme: Scheme) {
  // By now, its letter may belong to a scheme that this tab hasn't shown.
  read_again()
  if @kept.has(scheme) and store(scheme.letter, none) { @removed = scheme }
}

// Gives the scheme's letter, if it was put back.
pub fn put_back() -> Letter? {
  read_again()
  scheme = try @removed
  if store(scheme.letter, scheme.written()) { scheme.letter } else { none }
}

pub fn lay_in_pencil(letter: Letter?) { @in_pencil = @kept.first_where(it => letter == it.letter) }

// Each letter has its own key, so neither damage to one scheme nor a change to it can touch
// another.
fn key_for(letter: Letter) -> Text { "{prefix}{letter.title}" }

fn stored() -> List<Scheme> {
  Letter.all.filter_map(letter => Scheme.read(letter, try Storage.get(area, key_for(letter))))
}

fn store(letter: Letter, text: Str?) -> Bool {
  is_stored = Storage.set(area, key_for(letter), text)
  read_again()
  @has_failed = not is_stored
  is_stored
}

fn read_again() {
  latest = stored()
  if latest == @kept { return }
  @kept = latest
  @removed = none
  @has_failed = false
  if @in_pencil is some(scheme) and not @kept.has(scheme) { @in_pencil = none }
}
