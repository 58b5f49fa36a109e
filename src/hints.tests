import ./drawing
import ./reading { patch, points, text_patch }
import ./svg

expect sentence(["Den"]) == ["Turn in the Den."]

expect sentence(["Map Room", "Pottery", "Bathroom"])
  == ["Turn in the Map Room, then the Pottery, then the Bathroom."]

expect sentence(["Den", "Gym", "Lab", "Snug", "Vault"])
  == ["Turn in the Den, then the Gym, then the Lab, then the Snug,", "then the Vault."]

test "30 first hints fit on one page at 9 points, even with eight of the longest names each" {
  (rooms, name) = (each(1, 4, 5, 8), each("Cloakroom 2", "Map Room 2", "Workshop 2"))
  page = svg.read(drawing.page("", listed(List.filled(30, List.filled(rooms, name)))))[0]
  texts = page.marks.filter(mark => mark.tag == "text")
  expect texts.all(text => points(text) >= 9.0)
  expect texts.sum(text => text.text.count(name)) == 30 * rooms

  // The page's number goes below this.
  above_foot = patch(svg.Bounds { ..page.frame, bottom: 995.0 })
  boxes = texts.map(text => text_patch(text))
  for at, box in boxes {
    expect above_foot.holds(box) and not boxes[..at].any(other => other.overlaps(box))
  }
}
