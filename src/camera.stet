// Works out where the camera is in each frame, and what it looks at.
import vectors { Vec3, vec2, vec3 }
import ./plane { Point }
import ./shot { Camera, Ease, Key, Shot }

// The camera has reached a layer once it's this close, in stage units. Rounding may otherwise leave
// a camera that is exactly on a layer a hair in front of it.
const touching = 1e-6

// A ray that gains less depth than this for each unit of length runs along the layers.
const grazing = 1e-9

// The magnification is measured this often along each side of the screen. Fewer steps could
// overstate it, but never understate it.
const steps_per_side = 4

pub data SeesHorizon { frame: Int }

pub fn SeesHorizon.message(self) -> Text {
  "in frame {@frame} the camera turns so far that it sees to the horizon, which no canvas can cover"
}

// The frames from `first` to `last`, including both.
pub data Frames { first: Int, last: Int }

fn Frames.only(frame: Int) -> Frames { Frames { first: frame, last: frame } }

pub fn Frames.has(self, frame: Int) -> Bool { @first <= frame <= @last }

// A hold may have a million frames, so this tries only the last multiple that isn't beyond them.
pub fn Frames.has_multiple_of(self, step: Int) -> Bool { @has(@last - @last % step) }

// What the camera looks at. Every layer is parallel to the "window", an imaginary plane at
// `focal_length` from the camera, so each one sees the same shape at a different scale. Points on
// the window are relative to the camera, and its units are about a screen pixel.
pub data Aim {
  position: Vec3<F64>,
  focal_length: F64,
  corners: [Point; 4],  // These run clockwise from the screen's top left.
  center: Point,
  sharpness: F64,  // This is the magnification of a layer at a distance of 1.
}

// One frame of a move, or a whole hold.
pub data View {
  frames: Frames,
  key_count: Int,  // This many of its frames are keys.
  aim: Aim,
}

// Whether the views follow one another from frame `first` to frame `last`, with no gap or overlap.
spec fn spans(views: [View], first: Int, last: Int) -> Bool {
  views.size > 0
    and views[0].frames.first == first
    and views[views.size - 1].frames.last == last
    and (every view in views { view.frames.first <= view.frames.last })
    and every at in 1..views.size { views[at].frames.first == views[at - 1].frames.last + 1 }
}

// Returns the views from the first key to the last. A hold is one view, however long it lasts.
pub fn views(shot: Shot) -> List<View> {
  // No frame is left out, and none is repeated.
  claim if succeeds {
    spans(result, shot.keys[0].frame, shot.keys[shot.keys.size - 1].frame)
  }

  first = shot.keys[0]
  var pose = Pose {}.with_key(first)
  var found: List<View> = [pose.view(shot.camera, Frames.only(first.frame), key_count: 1)]
  for index in 1..shot.keys.size {
    invariant spans(found, first.frame, shot.keys[index - 1].frame)

    start = shot.keys[index - 1].frame
    key = shot.keys[index]
    target = pose.with_key(key)

    // In a hold, the camera is at the target from the very next frame. So the key's view takes in
    // all the frames up to it, and none of them has to be worked out by itself.
    arrival = if target == pose { start + 1 } else { key.frame }
    for frame in start + 1..arrival {
      invariant spans(found, first.frame, frame - 1)

      progress = eased(key.ease, F64(frame - start) / F64(key.frame - start))
      between = pose + (target - pose) * progress
      add(edit found, between.view(shot.camera, Frames.only(frame), key_count: 0))
    }

    at_target = Frames { first: arrival, last: key.frame }
    add(edit found, target.view(shot.camera, at_target, key_count: 1))
    pose = target
  }

  found
}

// Adds the next view, or lengthens the last one if the camera hasn't moved.
fn add(edit views: List<View>, next: View) {
  require views.size > 0
  claim every first: Int {
    if spans(old views, first, next.frames.first - 1) and next.frames.first <= next.frames.last {
      spans(views, first, next.frames.last)
    }
  }

  last = views[views.size - 1]
  if next.aim == last.aim {
    frames = Frames { first: last.frames.first, last: next.frames.last }
    views[views.size - 1] = View { ..next, frames, key_count: last.key_count + next.key_count }
  } else {
    views.push(next)
  }
}

// Whether the plane at `depth` is in front of the camera. It's out of sight once it's been reached.
pub fn View.faces(self, depth: F64) -> Bool { depth - @aim.position.z > touching }

// Returns where a point on the window lands on the plane at `depth`.
pub fn View.project(self, point: Point, depth: F64) -> Point {
  @aim.position.xy() + point * ((depth - @aim.position.z) / @aim.focal_length)
}

// Returns where a point at `depth` appears on the window.
pub fn View.to_window(self, point: Point, depth: F64) -> Point {
  (point - @aim.position.xy()) * (@aim.focal_length / (depth - @aim.position.z))
}

// Returns the outline of the screen on the plane at `depth`.
pub fn View.field(self, depth: F64) -> List<Point> {
  @aim.corners.map(corner => @project(corner, depth))
}

// Returns the most screen pixels that one stage unit at `depth` covers, anywhere in the frame.
pub fn View.magnification(self, depth: F64) -> F64 { @aim.sharpness / (depth - @aim.position.z) }

data Pose {
  x: F64 = 0.0,
  y: F64 = 0.0,
  z: F64 = 0.0,
  zoom: F64 = 1.0,
  pan: F64 = 0.0,
  tilt: F64 = 0.0,
  roll: F64 = 0.0,
}

Pose is vector

fn Pose.with_key(self, key: Key) -> Pose {
  Pose {
    x: key.x else @x,
    y: key.y else @y,
    z: key.z else @z,
    zoom: key.zoom else @zoom,
    pan: key.pan else @pan,
    tilt: key.tilt else @tilt,
    roll: key.roll else @roll,
  }
}

table eased(ease: Ease, time: F64) -> F64 {
  :linear | _ => time
  :smooth | _ => time * time * (3.0 - 2.0 * time)
}

// Turns a direction from the camera's own axes to the stage's, as a tripod head does: the roll is
// about the lens, the tilt lifts the lens, and the pan swings the whole head to the right.
fn Pose.turn(self, direction: Vec3<F64>) -> Vec3<F64> {
  rolled = rotated(direction.xy(), @roll)
  tilted = rotated(vec2(rolled.y, direction.z), @tilt)
  panned = rotated(vec2(tilted.y, rolled.x), @pan)
  vec3(panned.y, tilted.x, panned.x)
}

fn rotated(point: Point, degrees: F64) -> Point {
  angle = degrees.to_radians()
  point.rotate(vec2(angle.cos(), angle.sin()))
}

fn Pose.view(self, camera: Camera, frames: Frames, key_count: Int) -> View {
  half_width = F64(camera.width) / 2.0
  focal_length = @zoom * half_width / (camera.field_of_view / 2.0).to_radians().tan()
  axes = Axes {
    right: @turn(vec3(1.0, 0.0, 0.0)),
    down: @turn(vec3(0.0, 1.0, 0.0)),
    forward: @turn(vec3(0.0, 0.0, 1.0)),
  }

  half_screen = vec2(half_width, F64(camera.height) / 2.0) / focal_length
  var screen = [Point.zero(); 4], corners = [Point.zero(); 4]
  for index, (across, along) in [(-1.0, -1.0), (1.0, -1.0), (1.0, 1.0), (-1.0, 1.0)] {
    screen[index] = half_screen.times(vec2(across, along))
    ray = axes.ray_through(screen[index])
    if ray.z <= grazing * ray.length() { fail SeesHorizon { frame: frames.first } }

    corners[index] = ray.xy() * (focal_length / ray.z)
  }

  aim = Aim {
    position: vec3(@x, @y, @z),
    focal_length,
    corners,
    center: axes.forward.xy() * (focal_length / axes.forward.z),
    sharpness: focal_length * axes.greatest_magnification(screen),
  }

  View { frames, key_count, aim }
}

// The camera's own directions on the stage. A spot on its screen is in focal lengths from the
// center.
data Axes { right: Vec3<F64>, down: Vec3<F64>, forward: Vec3<F64> }

fn Axes.ray_through(self, spot: Point) -> Vec3<F64> { @forward + @right * spot.x + @down * spot.y }

// A turned camera magnifies a layer unevenly, by nearness times stretch. Both are 1 all over the
// screen of a camera that faces the layers squarely.
data Distortion { nearness: F64, stretch: F64 }

fn Axes.distortion_at(self, spot: Point) -> Distortion {
  Distortion {
    nearness: @ray_through(spot).z,
    stretch: greatest_stretch((@right - @forward * spot.x).xy(), (@down - @forward * spot.y).xy()),
  }
}

// Returns the most that the turn magnifies any spot of the screen with these corners.
//
// Along any line, nearness is linear and stretch is convex. So their product is greatest on the
// screen's edge, though not always at a corner. And between two spots, it's at most the greatest of
// its two values there and the mean of the two mixed products.
fn Axes.greatest_magnification(self, screen: [Point; 4]) -> F64 {
  var greatest = 0.0, last = @distortion_at(screen[0])
  for side, corner in screen {
    for step in 1..=steps_per_side {
      next = @distortion_at(corner.mix(screen[(side + 1) % 4], F64(step) / F64(steps_per_side)))
      between = (last.nearness * next.stretch + next.nearness * last.stretch) / 2.0
      greatest = max(greatest, max(between, next.nearness * next.stretch))
      last = next
    }
  }

  greatest
}

// Returns the most that the matrix with these rows lengthens any vector.
fn greatest_stretch(first: Point, second: Point) -> F64 {
  turning = (first.x + second.y).hypot(first.y - second.x)
  shearing = (first.x - second.y).hypot(first.y + second.x)
  (turning + shearing) / 2.0
}
