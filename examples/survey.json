{
  "west": 78,
  "south": 41,
  "cell_degrees": 0.01,
  "minimum_cells": 5,
  "recent": {"days": 30, "minimum_cells": 16},
  "rows": [
    "########....#...",
    "########..##....",
    "########.###....",
    "########..##...#",
    "########........",
    "########........",
    "########........",
    "########........"
  ]
}
