// Landings whose bounce is seen for only a few frames.

import random
import /src/court { Point }
import /src/ledger { Report }
import ./feed { Frame, frames_of, split }
import ./gym { Camera, Rig, any_rally, floor_height, point }
import ./noise { expect_despite_noise, with_noise }
import ./plays { spiked, the_kill }
import ./sketch { moment, sketch }
import ./story { story }

// Empties all but the first few frames after a time.
fn glimpsed(take frames: List<Frame>, after: Moment, count: Int) -> List<Frame> {
  from = frames.count(it => it.time <= after) + count
  for edit frame in frames[from..] { frame.positions.clear() }
  frames
}

fn glimpsed_spike(landing: Point, count: Int) -> List<Frame> {
  path = spiked + [(5.21, landing), (6.59, point(-36.0, -2.0, floor_height))]
  glimpsed(sketch([path], 14s), moment(5.21), count)
}

const on_line = point(-9.0, 2.0, floor_height)

fn is_too_close(report: Report) -> Bool {
  story(report) == "toss serve pass set attack: nobody unknown"
    and report.floor_contacts.map(it => (it.call, it.is_estimate)) == [(:too_close, false)]
}

test "a ball on the line is too close to call, however little of its bounce is seen" {
  report = split(glimpsed_spike(on_line, each(0..=8)))
  expect is_too_close(report) and (report.floor_contacts[0].position - on_line).length() <= 0.03
}

// Even in full view, noise has it called in about 4 times in 100. That's too near the limit to
// judge by 100 runs, so each count gets its own noise, and they're taken together.
test "a ball on the line is too close to call in 95 noisy runs of 100, and is never out" {
  var wrong = 0
  for count in 0..=8 {
    frames = glimpsed_spike(on_line, count)
    for run in 0..100 {
      report = split(with_noise(frames, 100 * count + run))
      expect report.floor_contacts.all(it => it.call != :out)
      wrong += Int(not is_too_close(report))
    }
  }

  expect wrong <= 45
}

test "a ball on the line isn't out when noise leaves its bounce's start on the spike's arc" {
  expect is_too_close(split(with_noise(glimpsed_spike(on_line, 8), each(212, 269, 271))))
}

test "a ball that's 25 cm inside the line is in, however little of its bounce is seen" {
  frames = glimpsed_spike(point(-8.75, 2.0, floor_height), each(0..=8))
  expect_despite_noise(frames, [], :in_95_of_100, report => {
    story(report) == the_kill
      and report.floor_contacts.map(it => (it.call, it.is_estimate)) == [(:in, false)]
  })
}

type FrameCount = Int where 1 <= it <= 8

// The positions are exact, so any difference is the bounce's doing. The settings still allow for
// the rig's noise, which is what lets an arc take positions that aren't its own.
test "a landing is as well placed with a few frames of its bounce as with none" (
  count: FrameCount,
  rig: Rig,
  seed: u32,
) {
  var rng = random.new(seed)
  real = any_rally(edit rng)
  frames = frames_of(Camera { ..rig.camera(seed), noise: 0.0 }.film(real))

  // The poorest cameras can miss a soft attack, and then its landing too.
  without = split(glimpsed(frames, real.contacts[4], 0), rig.settings()).floor_contacts
  if without.is_empty() and rig == :poor { return }
  [plain] = without[..] else panic("it was seen to land")
  [landing] = split(glimpsed(frames, real.contacts[4], count), rig.settings()).floor_contacts[..]
    else panic("the landing is still found")

  spot = real.position_at(real.contacts[4])
  expect (landing.position - spot).length() <= (plain.position - spot).length() + 0.03
  expect landing.doubt <= plain.doubt
}
