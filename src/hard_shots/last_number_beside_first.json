{
  "name": "Test",
  "camera": {"width": 200, "height": 100, "field_of_view": 90},
  "keys": [
    {"frame": 1, "x": 0, "y": -2.357057994018617, "z": 0.2557073985807705, "roll": 0},
    {"frame": 3, "x": 0.38767246923113863, "y": 0, "z": 0, "roll": -0.7932249080171074}
  ],
  "layers": [
    {"name": "wall", "depth": 100},
    {"name": "sky", "depth": 101}
  ],
  "border": 32,
  "brush": 1
}
