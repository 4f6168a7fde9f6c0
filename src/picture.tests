import ./helpers/sight { Sight, Spot, Tag }

// A round has eight tags at most. These crowd into any corner, or the middle, and hang over the
// edge.
type Wish { right: Near, down: Near, arrows: Arrows, is_marked: Bool }
type Wishes = List<Wish> where it.size <= 8
type Near = Int where -6 <= it <= 6
type Arrows = Size where 1 <= it <= 20
type Half = Size where it <= 2

test "crowded labels are whole and apart, and none has room any nearer to its place" (
  wishes: Wishes,
  across: Half,
  down: Half,
) {
  eye = Spot { x: across * (room.width - 1) / 2, y: down * (room.height - 1) / 2 }
  var picture = Picture.new(0), wanted = List<Tag>()
  picture.keep_in_sight(eye.x, eye.y)
  for index, wish in wishes {
    // No two have the same text.
    letter = Char(u8('A' + index / 2))
    bare = if index % 2 == 0 {
      "{letter}{">".repeat(wish.arrows)}"
    } else {
      "{"<".repeat(wish.arrows)}{letter}"
    }

    text = if wish.is_marked { "[{bare}]" } else { bare }
    at = Spot { x: eye.x + wish.right, y: eye.y + wish.down }
    picture.label(at.x, at.y, text, Style {})
    wanted.push(on_screen(Tag { letter, pats: 0, at, text }))
  }

  tags = Sight.of(picture).tags()
  for home in wanted {
    tag = tags.first_where(seen => seen.text == home.text) else panic("{home.text} can't be read")
    others = tags.filter(other => other != tag)
    expect tag.has_room(others, [eye])

    // Below its place, a tag would cover its own piece, so that's a last resort.
    for x in 0..room.width {
      for y in 0..=home.at.y by 2 {
        if tag.at.y > home.at.y or distance(Spot { x, y }, home.at) < distance(tag.at, home.at) {
          expect not Tag { ..tag, at: Spot { x, y } }.has_room(others, [eye])
        }
      }
    }
  }
}

fn on_screen(take tag: Tag) -> Tag {
  while tag.left() < 0 { tag.at.x += 1 }
  while tag.right() >= room.width { tag.at.x -= 1 }
  tag.at.y = tag.at.y.clamp(0, room.height - 1) / 2 * 2
  tag
}

fn distance(a: Spot, b: Spot) -> F64 { F64((a.x - b.x).pow(2) + (a.y - b.y).pow(2)).sqrt() }
