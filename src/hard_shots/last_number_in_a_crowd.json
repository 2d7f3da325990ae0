{
  "name": "Test",
  "camera": {"width": 200, "height": 100, "field_of_view": 90},
  "keys": [
    {"frame": 1, "x": 100, "y": 52.05312228007542, "z": 1.8747470398210444, "roll": 0},
    {"frame": 4, "x": 98.4557437164966, "y": 50, "z": 2.2317026744053443, "roll": 2.4497360066667877},
    {"frame": 6, "x": 97.74658826994911, "y": 50, "z": 0, "roll": 0},
    {"frame": 13, "x": 97.41927076099645, "y": 51.986462137563024, "z": 0, "roll": -2.396075266880959},
    {"frame": 18, "x": 100, "y": 52.4209650214278, "z": -0.13893029136967794, "roll": 0},
    {"frame": 24, "x": 100, "y": 49.461542890737014, "z": 1.4057180146898742, "roll": 2.3486121966996576},
    {"frame": 29, "x": 100, "y": 47.401868166348955, "z": -0.7899889182051179, "roll": -0.09049169247989819},
    {"frame": 36, "x": 101.79998518293463, "y": 52.52948031659098, "z": 1.7350129109491526, "roll": -0.4745747629322268},
    {"frame": 37, "x": 100, "y": 47.42193425615066, "z": 0, "roll": -2.561858273608787},
    {"frame": 38, "x": 100, "y": 50, "z": 0, "roll": -2.485983113807335},
    {"frame": 43, "x": 100, "y": 51.50885731766186, "z": 0, "roll": -0.5085514027364146},
    {"frame": 44, "x": 100, "y": 50, "z": 2.682005330183851, "roll": -2.006370920685466}
  ],
  "layers": [
    {"name": "wall", "depth": 100},
    {"name": "sky", "depth": 101}
  ],
  "border": 32,
  "brush": 1
}
