import ../rules/body { Pose }
import ../rules/point { Point, at_mm }
import ./camera { Camera, following, whole_table }
import ./figure { bulk_of }
import ./name { Pen }
import ./pins { head_of, pin_scale }
import ./projection { Spot }

fn sheet_of(names: [Name], chosen: [Hill], reserved: [Patch]) -> List<Name> {
  arranged(names, chosen, reserved, [], whole_table().frame()).names
}

fn named(hill: Hill, pen: Pen = :ink) -> Name {
  Name.above(Pose { hill, at: at_mm(1000, 500) }, pen, Camera { middle: Spot {}, width: 1000.0 })
}

test "a name with room stays where it is, and one without steps aside" {
  usual = named(:out_law)
  expect sheet_of([usual], [], []) == [usual]
  on_its_end = Patch { ..usual.patch, right: usual.patch.left + 10 }
  expect sheet_of([usual], [], [on_its_end]) == [usual.moved(usual.patch.width() / 4, 0)]
}

test "with no room nearby a name is left out, unless it's a chosen hill's and in ink" {
  names = [named(:out_law, pen: :pencil), named(:any_howe), named(:out_law)]
  patch = names[2].patch
  crowd = Patch { left: 0, right: 99_999, top: patch.top - 900, bottom: patch.bottom + 900 }
  expect sheet_of(names, [], [crowd]) == []
  kept = sheet_of(names, [:out_law], [crowd])
  expect kept.map(it => (it.hill, it.is_pencil, it.is_moved)) == [(Hill.out_law, false, true)]
}

type Nearby = Int where 0 <= it <= 300
type South = Int where 75 <= it <= 2125
type East = Int where 75 <= it <= 675

// The picture is about 204 pixels wide in a window of 568 by 320.
type Across = Int where 200 <= it <= 2000

// These crowds are tighter than any race's, since the hills here may overlap.
test "in any crowd, the chosen names are in view, and no pencil name takes an ink one's room" (
  corner: (South, East),
  offsets: [(Nearby, Nearby); 28],
  chosen: [Hill; 2],
  is_large: Bool,
  pixels: Across,
  is_whole_table: Bool,
) {
  places = offsets.map(((south, east)) => at_mm(corner.0 + south, corner.1 + east))
  poses = List.filled_by(24, i => Pose { hill: Hill.all[i % 12], at: places[i] })
  framing = if is_whole_table { whole_table() } else { following(poses[..12]) }
  view = Camera { ..framing, pixels: F64(pixels) }
  (pen, scale) = (if is_large { Pen.large_ink } else { Pen.ink }, pin_scale(view, is_large))
  ink = poses[..12].map(pose => Name.above(pose, pen, view, rosette: "10th "))
  pencil = poses[12..].map(pose => Name.above(pose, :pencil, view))
  heads = places[24..].map(pin => head_of(pin, view, scale))
  figures = poses[..12].flat_map(bulk_of)

  written = arranged(pencil + ink, chosen, heads, figures, view.frame()).names
  in_ink = written.filter(it => not it.is_pencil)
  expect in_ink == arranged(ink, chosen, heads, figures, view.frame()).names
  expect chosen.all(hill => in_ink.count(it => it.hill == hill) == 1)
  for name in written {
    expect view.frame().holds(name.patch)
    expect name.is_moved
      != (ink + pencil).any(it => it.hill == name.hill and it.patch == name.patch)
    expect not (name.is_pencil and figures.any(it => it.overlaps(name.patch)))
  }
}
