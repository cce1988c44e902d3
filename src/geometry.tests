type Small = Int where 0 <= it <= 6
data Edges { west: Small, south: Small, east: Small, north: Small }
type Step = keep(Edges) | remove(Edges)

fn Edges.area(self) -> Area {
  Area { west: @west, south: @south, east: @east, north: @north }
}

test "a zone has each cell that every step kept, once" (steps: List<Step>, x: Small, y: Small) {
  cell = Cell { x, y }
  var zone = Zone(Area { west: 0, south: 0, east: 7, north: 7 }), is_kept = true
  for step in steps {
    match step {
      :keep(edges) => {
        zone = zone.within(edges.area())
        is_kept = is_kept and edges.area().has(cell)
      }
      :remove(edges) => {
        zone = zone.without(edges.area())
        is_kept = is_kept and not edges.area().has(cell)
      }
    }

    expect zone.pieces.count(piece => piece.has(cell)) == Int(is_kept)
  }
}
