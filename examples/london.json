{
  "name": "The herb bed at Elm Row",
  "latitude": 51.5,
  "spot": [5, 9],
  "obstacles": [
    {"type": "building", "name": "House", "corners": [[-1, 15], [10, 15], [10, 23], [-1, 23]], "height": 7.5},
    {"type": "building", "name": "Studio", "corners": [[7.5, -0.5], [12, -0.5], [12, 3.5], [7.5, 3.5]], "height": 3.2},
    {"type": "wall", "name": "West fence", "from": [0, 0], "to": [0, 15], "height": 1.8},
    {"type": "wall", "name": "Brick wall", "from": [12.5, 0], "to": [12.5, 15], "height": 2.4},
    {"type": "tree", "name": "Oak", "at": [-1, -2], "height": 14, "spread": 10, "crown_base": 3, "leaves": "May-Oct"},
    {"type": "tree", "name": "Birch", "at": [13.5, 6], "height": 10, "spread": 4, "leaves": "Apr-Oct"},
    {"type": "tree", "name": "Holly", "at": [-1.5, 9.5], "height": 5, "spread": 2.6, "crown_base": 0.5, "leaves": "evergreen"}
  ]
}
