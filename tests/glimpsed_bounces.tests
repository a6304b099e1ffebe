// Landings whose bounce is seen for only a few frames.

import /src/court { Point }
import ./feed { Frame, split }
import ./gym { floor_height, point }
import ./sketch { moment, sketch }
import ./whistled { expect_mostly, spiked, story }

// Empties all but the first few frames after a time.
fn glimpsed(take frames: List<Frame>, after: Moment, count: Int) -> List<Frame> {
  from = frames.count(it => it.time <= after) + count
  for edit frame in frames[from..] { frame.positions.clear() }
  frames
}

fn glimpsed_spike(landing: Point) -> List<Frame> {
  path = spiked + [(5.21, landing), (6.59, point(-36.0, -2.0, floor_height))]
  glimpsed(sketch([path], 14s), moment(5.21), each(0..=8))
}

test "a ball on the line is too close to call, however little of its bounce is seen" {
  landing = point(-9.0, 2.0, floor_height)
  frames = glimpsed_spike(landing)
  expect split(frames).floor_contacts.map(it => (it.position - landing).length() <= 0.03) == [true]
  expect_mostly(frames, [], report => {
    story(report) == "toss serve pass set attack: nobody unknown"
      and report.floor_contacts.map(it => (it.call, it.is_estimate)) == [(:too_close, false)]
  })
}

test "and one that's 25 cm inside it is in" {
  expect_mostly(glimpsed_spike(point(-8.75, 2.0, floor_height)), [], report => {
    story(report) == "toss serve pass set attack: right kill"
      and report.floor_contacts.map(it => (it.call, it.is_estimate)) == [(:in, false)]
  })
}
