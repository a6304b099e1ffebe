// Whistles at any moment of simulated rallies, against the same frames with no whistle.

import random
import /src/ledger { Rally, Report }
import /src/settings { Settings }
import ./feed { Blast, Frame, frames_of, hide, replay, split }
import ./gym { Rig, any_rally, at_ms }

// A rally with drag and spin, which may be hidden for a while, and a whistle up to 1 s after it.
data Trial { frames: List<Frame>, settings: Settings, whistle: Blast }

fn Trial.new(seed: Int, rig: Rig, hidden: Duration, is_told_late: Bool) -> Trial {
  var rng = random.new(seed)
  real = any_rally(edit rng)
  var frames = frames_of(rig.camera(seed).film(real))
  last = frames[frames.size - 1].time
  for i in 1..=5s.micros() / rig.interval.micros() {
    frames.push(Frame { time: last + i * rig.interval, positions: [] })
  }

  // Half of the whistles come close to a contact, and the ball is hidden around the whistle.
  time = if rng.chance(0.5) {
    real.contacts[rng.below(5)] + rng.between(-150, 150) * 1ms
  } else {
    at_ms(50 + rng.below(real.contacts[4].ms() + 1000))
  }

  from = time - rng.below(hidden.ms() + 500) * 1ms
  if hidden > 0s { hide(edit frames, from, from + hidden) }

  lateness = if is_told_late { rng.below(950) * 1ms } else { 0s }
  told = frames.first_where(it => it.time >= time + lateness) else panic("the frames go on")
  Trial { frames, settings: rig.settings(), whistle: Blast { time, told: told.time } }
}

// Returns the time of the frame whose report was the first to meet a condition.
fn Trial.reported_at(self, reports: [Report], is_it: fn(Report) -> Bool) -> Moment? {
  @frames.get(try reports.find_where(is_it))?.time
}

fn under_way(report: Report, time: Moment) -> Rally? {
  report.rallies.first_where(rally => {
    first = report.flights.first_where(it => it.rally == rally.number) else panic("it has flights")
    from = if first.kind == :toss { first.end.time } else { first.start.time }
    from <= time and if rally.ends_on_floor { time < rally.end } else { time <= rally.end + 3s }
  })
}

// Says which rule a trial breaks, if any. It goes only by what's reported without the whistle.
fn Trial.fault(self) -> Text? {
  (plain, whistled) = (split(@frames, @settings), split(@frames, @settings, [@whistle]))
  (plain_reports, reports) =
    (replay(@frames, @settings).reports, replay(@frames, @settings, [@whistle]).reports)
  time = @whistle.time

  rally = under_way(plain, time)
    else return if reports == plain_reports { none } else { "it changed something" }
  ended_at =
    @reported_at(plain_reports, report => report.rallies.any(it => it.number == rally.number))
  if ended_at is some(at) and at <= @whistle.told {
    return if reports == plain_reports { none } else { "a report was taken back" }
  }

  if whistled.rallies.size > rally.number { return "the dead ball started a rally" }

  own = plain.flights.filter(it => it.rally == rally.number)
  sightings = own.flat_map(it => it.observations).filter(it => it.time <= time)
  stopped = whistled.rallies.get(rally.number - 1)
    else return if sightings.size < 6 { none } else { "the rally is missing" }
  if not stopped.is_whistled { return "it wasn't stopped" }

  // All but the last flight are as they would have been.
  kept = whistled.flights.size - 1
  if whistled.flights[..kept] != plain.flights[..kept] { return "an earlier flight changed" }

  last = whistled.flights[kept]
  is_forced = last.observations.size == 4
    and @reported_at(reports, report => report.flights.any(it => it.end == last.start)) is some(at)
    and at <= @whistle.told
  if stopped.end > time and not is_forced { return "it went on past the whistle" }

  // Up to three sightings are too few for a flight, and a contact may cost another two.
  if sightings.count(it => it.time > stopped.end) > 5 { return "it ended too soon" }

  // The report may wait for a ball that turned up again, if it could be a bounce or a toss.
  due = @whistle.told + 1500ms
  may_wait = own[1..].any(flight => {
    (from, to) = (flight.start.position.x, flight.end.position.x)
    flight.start.kind == :unseen
      and flight.start.time < due
      and (from * (to - from) > 0.0 or from.abs() >= 8.5)
  })

  is_in_time = @reported_at(reports, report => report.rallies.any(it => it.is_whistled)) is some(at)
    and at <= due
  if is_in_time or may_wait { none } else { "it was reported late" }
}

type HiddenMs = Int where 0 <= it <= 2000

test "a whistle stops the rally that's under way, and changes nothing else" (
  hidden: HiddenMs,
  rig: Rig,
  is_told_late: Bool,
  seed: u32,
) {
  expect Trial(seed, rig, hidden * 1ms, is_told_late).fault() is none
}

test "a whistle stops a rally in full view, and changes nothing else" (
  is_told_late: Bool,
  seed: u32,
) {
  expect Trial(seed, :usual, hidden: 0s, is_told_late).fault() is none
}

// A point that the referee stopped is either marked in a report or named in the answer, so its
// winner never stays on the air without a word.
test "a whistle is answered with a rally exactly when that keeps a landing after it" (
  hidden: HiddenMs,
  rig: Rig,
  seed: u32,
) {
  Trial { frames, settings, whistle } = Trial(seed, rig, hidden * 1ms, is_told_late: true)
  rally = under_way(split(frames, settings, [whistle]), whistle.time)
  expect replay(frames, settings, [whistle]).answers
    == [if rally?.ends_on_floor == true { rally?.number } else { none }]
}
