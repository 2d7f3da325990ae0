import ./camera
import ./samples { Sample }

fn chosen(keys: Str, interval: Interval? = none) -> List<Text> {
  choose(camera.views(Sample { keys }.shot()), interval).map(field => field.name())
}

test "the keys are drawn, with any frames that are asked for" {
  keys = `{"frame": 1}, {"frame": 10, "x": 5}, {"frame": 25, "x": 9}`
  expect chosen(keys) == ["1", "10", "25"]
  expect chosen(keys, 8) == ["1", "8", "10", "16", "24", "25"]
}

test "a hold is drawn once" {
  expect chosen(`{"frame": 1}, {"frame": 9}, {"frame": 12, "x": 5}, {"frame": 20}`, 4)
    == ["1–9", "12–20"]
}

test "a change in any one value is a move, and not a hold" {
  value = each("x", "y", "z", "zoom", "pan", "tilt", "roll")
  expect chosen("\{\"frame\": 1}, \{\"frame\": 4, \"{value}\": 2}", 1) == ["1", "2", "3", "4"]
}

test "a key in every frame is thinned to a dozen" {
  keys = List.filled_by(100, frame => "\{\"frame\": {frame}, \"x\": {frame}}").join(",")
  expect chosen(keys) == List.filled_by(12, index => "{index * 9}")
}

test "a dozen keys are all drawn, and of thirteen, the first and the last still are" {
  count = each(12, 13)
  keys = List.filled_by(count, frame => "\{\"frame\": {frame}, \"x\": {frame}}").join(",")
  names = chosen(keys)
  expect names.size == 12 and names[0] == "0" and names[11] == "{count - 1}"
}
