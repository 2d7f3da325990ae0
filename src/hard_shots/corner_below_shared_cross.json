{
  "name": "Test",
  "camera": {"width": 200, "height": 100, "field_of_view": 90},
  "keys": [
    {"frame": 1, "x": 100, "y": 50, "z": 2.8979319679116253, "roll": 0},
    {"frame": 5, "x": 100.60808761890361, "y": 50, "z": 0, "roll": -2.9821939587821973}
  ],
  "layers": [
    {"name": "wall", "depth": 100},
    {"name": "sky", "depth": 101}
  ],
  "border": 32,
  "brush": 1
}
