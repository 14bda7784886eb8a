// Finds room for the hills' names. It goes by what's in the picture, and never by an earlier one.
import ../rules/hills { Hill }
import ./name { Name }
import ./patch { Patch }

// The names that have found room, the patches that are kept free of them, and the part in view.
pub type Sheet {
  pub readonly names: List<Name> = [],
  pub readonly reserved: List<Patch>,
  frame: Patch,
}
  claim every name in @names {
    every patch in @reserved { are_apart(name.patch, patch) }
  }
  claim every i, name in @names {
    every j, other in @names { i == j or are_apart(name.patch, other.patch) }
  }

spec fn are_apart(a: Patch, b: Patch) -> Bool {
  a.right <= b.left or b.right <= a.left or a.bottom <= b.top or b.bottom <= a.top
}

spec fn has_in_ink(names: [Name], hill: Hill) -> Bool {
  any name in names { name.hill == hill and not name.is_pencil }
}

// A name may go aside by these quarters of its length, and up by these halves of its height. One in
// pencil may go down onto its own sketch, but one in ink would hide its hill, so that comes last.
const asides = [0, 1, -1, 2, -2, 3, -3]
const ink_rises = [0, 1, 2, 3, 4]
const pencil_rises = [0, 1, 2, 3, 4, -1, -2, -3, -4, -5, -6]
const all_rises: List<Int> = List.filled_by(24, i => i) + List.filled_by(24, i => -1 - i)

// The chosen hills' ink names have the first pick of the room, then the other ink ones, and then
// the pencil ones. Those also keep off the `figures`, since they'd seem to name them.
pub fn arranged(
  names: [Name],
  chosen: [Hill],
  reserved: [Patch],
  figures: [Patch],
  frame: Patch,
) -> Sheet {
  claim result.reserved == reserved
  claim every hill in chosen {
    if has_in_ink(names, hill) { has_in_ink(result.names, hill) }
  }

  var sheet = Sheet { reserved, frame }
  ink = names.filter(it => not it.is_pencil)
  for i, name in names {
    invariant every done in names[..i] {
      done.is_pencil or not chosen.has(done.hill) or has_in_ink(sheet.names, done.hill)
    }

    if not name.is_pencil and chosen.has(name.hill) { sheet.write(sheet.sure_place(name, ink)) }
  }

  sheet.fit_in(ink.filter(it => not chosen.has(it.hill)), ink_rises, ink, [])
  sheet.fit_in(names.filter(it => it.is_pencil), pencil_rises, names, figures)
  sheet
}

fn Sheet.write(edit self, take name: Name) {
  proved require @has_room(name.patch)
  claim @reserved == old @reserved and identical(@names, old @names + [name])

  @names.push(name)
}

fn Sheet.has_room(self, patch: Patch) -> Bool {
  not @reserved.any(it => patch.overlaps(it)) and not @names.any(it => patch.overlaps(it.patch))
}

// No name is moved until all those that can stay in their usual places are there.
fn Sheet.fit_in(edit self, names: [Name], rises: [Int], rivals: [Name], figures: [Patch]) {
  claim @reserved == old @reserved
  claim @names.size >= old @names.size
    and every i, name in old @names { identical(@names[i], name) }

  var left_over = List<Name>()
  for name in names {
    if @suits(name, rivals, figures) { @write(name) } else { left_over.push(name) }
  }

  for name in left_over {
    if first_place(name, rises, it => @suits(it, rivals, figures)) is some(moved) { @write(moved) }
  }
}

// For a name that can't be left out, a long leader will do, and at a pinch one that crosses a name.
fn Sheet.sure_place(self, name: Name, rivals: [Name]) -> Name {
  claim @has_room(result.patch) and result.hill == name.hill and result.is_pencil == name.is_pencil

  first_place(name, all_rises, it => @suits(it, rivals, []))
    else first_place(name, all_rises, it => @frame.holds(it.patch) and @has_room(it.patch))
    else name.moved(0, name.patch.bottom - @top())
}

// There's always room above this.
fn Sheet.top(self) -> Int {
  claim every patch in @reserved { result <= patch.top }
  claim every name in @names { result <= name.patch.top }

  var top = @frame.top
  for patch in @reserved { top = min(top, patch.top) }

  for name in @names { top = min(top, name.patch.top) }

  top
}

fn first_place(name: Name, rises: [Int], will_do: fn(Name) -> Bool) -> Name? {
  for rise in rises {
    for aside in asides {
      moved = name.moved(aside * name.patch.width() / 4, rise * name.patch.height().ceil_div(2))
      if will_do(moved) { return moved }
    }
  }

  none
}

fn Sheet.suits(self, name: Name, rivals: [Name], figures: [Patch]) -> Bool {
  claim if result { @has_room(name.patch) }

  @frame.holds(name.patch) and @has_room(name.patch) and @is_plain(name, rivals, figures)
}

// It's plain whose name this is if its hill's peak shows, with nothing between them, and it neither
// parts another name from its hill nor has been moved to just above a rival's peak.
fn Sheet.is_plain(self, name: Name, rivals: [Name], figures: [Patch]) -> Bool {
  if name.patch.overlaps(Patch.between(name.peak, name.peak)) { return false }
  leader = name.leader()
  if figures.any(it => it.overlaps(name.patch) or it.overlaps(leader)) { return false }
  if @names.any(it => it.patch.overlaps(leader) or it.leader().overlaps(name.patch)) {
    return false
  }

  not (name.is_moved
    and rivals.any(it => it.peak != name.peak and it.leader().overlaps(name.patch)))
}
