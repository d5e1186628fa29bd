// A plan from before subjects had starts or pins, and what the program printed for it then.
pub const older_plan = `
  {
    "floor": {
      "room": {"width": 3, "depth": 2},
      "cases": [
        [{"x": 0, "y": 0}, {"facing": "south", "is_double_sided": false, "shelving": {"width": 90, "shelves": 6, "spacing": 30}}],
        [{"x": 2, "y": 0}, {"facing": "south", "is_double_sided": false, "shelving": {"width": 90, "shelves": 6, "spacing": 30}}]
      ],
      "path": [{"x": 0, "y": 1}, {"x": 1, "y": 1}, {"x": 2, "y": 1}]
    },
    "subjects": [
      {"name": "Art", "length": 500, "is_childrens": false},
      {"name": "Tales", "length": 300, "is_childrens": true}
    ],
    "settings": {"growth_percent": 20, "childrens_height": 130, "longest_walk": 4}
  }
  `

pub const older_printout = """
  For the left end, at 1,1, of the row that faces south:
  ┌──────────────────────────────────────────────────┐
  │ ROW 1                                            │
  ├──────────────────────────────────────────────────┤
  │ Art                                              │
  │     case 1, continues in row 2                   │
  └──────────────────────────────────────────────────┘

  For the left end, at 3,1, of the row that faces south:
  ┌──────────────────────────────────────────────────┐
  │ ROW 2                                            │
  ├──────────────────────────────────────────────────┤
  │ Art                                              │
  │     case 1, from row 1                           │
  │ Tales                                            │
  │     case 1                                       │
  └──────────────────────────────────────────────────┘

  Shelved: 7.88 m
  Overflow: 0.12 m
    Tales: 0.12 m

  """
