{
  "name": "Test",
  "camera": {"width": 200, "height": 100, "field_of_view": 90},
  "keys": [
    {"frame": 1, "x": 0, "y": 0, "z": 0.09915219611634174, "roll": -0.05417754395553365},
    {"frame": 2, "x": 0, "y": -0.08500599405103607, "z": 0, "roll": -0.09545788706565328},
    {"frame": 3, "x": 0, "y": -0.06340009816426354, "z": -0.042429519286778454, "roll": 0.0983884591015693},
    {"frame": 6, "x": 0, "y": 0, "z": 0.04731742858637285, "roll": 0.0665597484219743},
    {"frame": 13, "x": 0, "y": 0, "z": 0, "roll": 0},
    {"frame": 21, "x": 0, "y": 0.029214833561845312, "z": 1.5680056446432112e-05, "roll": 0}
  ],
  "layers": [
    {"name": "wall", "depth": 100},
    {"name": "sky", "depth": 101}
  ],
  "border": 32,
  "brush": 1
}
