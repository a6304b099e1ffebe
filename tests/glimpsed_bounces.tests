// Landings whose bounce is seen for only a few frames.

import random
import /src/court { Point }
import ./feed { Frame, frames_of, split }
import ./gym { Camera, Rig, any_rally, floor_height, point }
import ./sketch { moment, sketch }
import ./whistled { expect_mostly, spiked, story }

// Empties all but the first few frames after a time.
fn glimpsed(take frames: List<Frame>, after: Moment, count: Int) -> List<Frame> {
  from = frames.count(it => it.time <= after) + count
  for edit frame in frames[from..] { frame.positions.clear() }
  frames
}

fn glimpsed_spike(landing: Point) -> List<Frame> {
  path = spiked + [(5.21, landing), (6.59, point(-36.0, -2.0, floor_height))]
  glimpsed(sketch([path], 14s), moment(5.21), each(0..=8))
}

test "a ball on the line is too close to call, however little of its bounce is seen" {
  landing = point(-9.0, 2.0, floor_height)
  frames = glimpsed_spike(landing)
  expect split(frames).floor_contacts.map(it => (it.position - landing).length() <= 0.03) == [true]
  expect_mostly(frames, [], report => {
    story(report) == "toss serve pass set attack: nobody unknown"
      and report.floor_contacts.map(it => (it.call, it.is_estimate)) == [(:too_close, false)]
  })
}

test "and one that's 25 cm inside it is in" {
  expect_mostly(glimpsed_spike(point(-8.75, 2.0, floor_height)), [], report => {
    story(report) == "toss serve pass set attack: right kill"
      and report.floor_contacts.map(it => (it.call, it.is_estimate)) == [(:in, false)]
  })
}

type FrameCount = Int where 1 <= it <= 8

// The positions are exact, so any difference is the bounce's doing. The settings still allow for
// the rig's noise, which is what lets an arc take positions that aren't its own.
test "a landing is as well placed with a few frames of its bounce as with none" (
  count: FrameCount,
  rig: Rig,
  seed: u32,
) {
  var rng = random.new(seed)
  real = any_rally(edit rng)
  frames = frames_of(Camera { ..rig.camera(seed), noise: 0.0 }.film(real))
  [plain] = split(glimpsed(frames, real.contacts[4], 0), rig.settings()).floor_contacts[..]
    else panic("it was seen to land")
  [landing] = split(glimpsed(frames, real.contacts[4], count), rig.settings()).floor_contacts[..]
    else panic("the landing is still found")

  spot = real.position_at(real.contacts[4])
  expect (landing.position - spot).length() <= (plain.position - spot).length() + 0.03
  expect landing.doubt <= plain.doubt
}
