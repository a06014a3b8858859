import ./samples { example, example_with, integers }

// Checks an answer for the Z-rig. Whatever isn't given is right.
fn accepts(
  speeds: [Int] = [0, 1, 1, 3],
  feeds: [Int] = [0, 0, 1, 2],
  tensions: [Int] = [271, 81, 90, 100],
  weight: Int = 271,
  pulleys: Pulleys = :real,
) -> Bool {
  motion = Motion { speeds: integers(speeds), feeds: integers(feeds) }
  forces = Forces { tensions: integers(tensions), weight: Integer.from_int(weight) }
  check(example("z-rig"), motion, forces, pulleys)
}

test "the check accepts a right answer, and no answer that breaks a law" {
  expect accepts()
  expect accepts(tensions: [3, 1, 1, 1], weight: 3, pulleys: :ideal)
  expect not accepts(weight: 270)
  expect not accepts(tensions: [270, 81, 90, 100], weight: 270)
  expect not accepts(tensions: [-271, -81, -90, -100], weight: -271)
  expect not accepts(tensions: [271, 100, 90, 81])
  expect not accepts(pulleys: :ideal)
  expect not accepts(speeds: [0, 1, 1, 2])
  expect not accepts(speeds: [1, 2, 2, 4])
  expect not accepts(feeds: [1, 1, 2, 3])
  expect not accepts(speeds: [0, 0, 0, 0], feeds: [0, 0, 0, 0], tensions: [3, 1, 1, 1], weight: 3)
}

// Checks the tensions in a Z-rig that's held at P1, or else has no capture.
fn accepts_held(tensions: [Int], weight: Int, is_captured: Bool = true) -> Bool {
  rig = example_with("z-rig", ["capture main: prusik, P1"])
  capture = rig.progress_capture() else panic("the rig has a capture")
  forces = Forces { tensions: integers(tensions), weight: Integer.from_int(weight) }
  check_held(if is_captured { rig.held_by(capture) } else { rig }, forces)
}

test "the check of a held rig accepts a right answer, and no other" {
  expect accepts_held([1, 1, 0, 0], 1)
  expect not accepts_held([1, 1, 0, 0], 2)
  expect not accepts_held([-1, -1, 0, 0], -1)
  expect not accepts_held([0, 0, 0, 0], 0)
  expect not accepts_held([3, 1, 1, 1], 3)
  expect not accepts_held([2, 1, 1, 0], 2)
  expect not accepts_held([1, 1, 0, 0], 1, is_captured: false)
}
