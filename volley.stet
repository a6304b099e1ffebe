// Divides noisy ball positions into flights, touches and rallies.
//
// This file has the exports. The tracker sorts each frame's positions into arcs, and `decide` then
// makes what decisions it can. Those are in this module's parts, and the ledger reports them.

part src/splitter/starts, src/splitter/in_play, src/splitter/stops

import ./src/arc { Fit }
import ./src/court { Observation, Point }
import ./src/dead_ball { DeadBall }
import ./src/flight { Contact }
import ./src/holds { Sightings }
import ./src/ledger {
  Ledger, Report, accounts_for, adds_frame, adds_report, is_chain, is_from, is_sound,
}
import ./src/link { Meeting }
import ./src/naming { Role }
import ./src/play
import ./src/rulebook { is_called_fairly, judges_each_rally }
import ./src/score { keeps_score }
import ./src/serves
import ./src/settings { BadSetting, Settings }
import ./src/track { Track, confirmations, is_frame_at }
import ./src/tracker { Tracker }
import ./src/trail { Trail }
import ./src/waits { has_passed, is_watched, rally_timeout, time_to_confirm, time_to_settle }
import ./src/whistles { BadWhistle, Whistles }

// A frame's time wasn't after `latest`.
pub data OutOfOrder { latest: Moment }

// Follows the ball on one court.
pub type Splitter {
  settings: Settings,
  ledger: Ledger,
  tracker: Tracker,
  // These show whether a ball was held before it was tossed.
  sightings: Sightings,
  // The flight that's under way.
  ball: Ball? = none,
  whistles: Whistles = Whistles(),
  dead_ball: DeadBall,
}
  // A touch is always followed by a flight.
  claim if @ledger.last_end is some(end) and end.kind == :touch { @ball is not none }
  claim every track in @tracker.tracks { @has_seen(track.last().time) }
  claim if @ball is some(ball) {
    @has_seen(ball.track.last().time) and @has_seen_all(ball.earlier)
  }
  claim if @ball is some(ball) and ball.turned_up_as_toss {
    @ledger.last_end is not some(end) or end.kind != :touch
  }
  claim if @dead_ball.trail is some(:on(track)) { @has_seen(track.last().time) }
  claim @settings.max_gap >= 0s and @settings.frame_interval > 0s

// The frames have got as far as this time.
spec fn Splitter.has_seen(self, time: Moment) -> Bool { @ledger.now is some(now) and time <= now }

spec fn Splitter.has_seen_all(self, observations: [Observation]) -> Bool {
  every it in observations { @has_seen(it.time) }
}

spec fn Splitter.differs_only_in_bounces(self, other: Splitter) -> Bool {
  identical(self, Splitter { ..other, dead_ball: @dead_ball })
    and @dead_ball.differs_only_in_bounces(other.dead_ball)
}

// Suits men's play, filmed at 60 frames a second with 2 cm of noise.
export fn default_settings() -> Settings { Settings {} }

// Fails if a setting is outside the range that its comment gives.
export fn Splitter.new(settings: Settings) -> Splitter fails BadSetting {
  claim succeeds
    == (1ms <= settings.frame_interval <= 50ms
      and 0.0 <= settings.noise <= 0.1
      and 0.0 < settings.net_height < F64.infinity()
      and 200ms <= settings.max_gap <= 2s
      and settings.min_speed_observations >= 4)

  claim if succeeds {
    identical(result.ledger.settings, settings)
      and result.ledger.now is none
      and result.ledger.received == 0
      and result.ledger.reported == 0
      and result.ledger.reported_end is none
      and result.ledger.past_flights.is_empty()
      and result.ledger.past_rallies.is_empty()
      and result.ledger.past_floor_contacts.is_empty()
  }

  settings.check()
  Splitter {
    settings,
    ledger: Ledger(settings),
    tracker: Tracker(settings),
    sightings: Sightings(settings),
    dead_ball: DeadBall(settings),
  }
}

// Takes the positions of all the balls in one frame, in any order, and returns what that decides.
// Push a frame even if it has none, so that the splitter knows that time has passed.
export fn Splitter.push(edit self, time: Moment, positions: [Point]) -> Report fails OutOfOrder {
  // `now` is none until a frame is taken, and from then on it's the time of the last one.
  claim fails == (old @ledger.now is some(latest) and time <= latest)
  claim if succeeds { @ledger.now == time }
  claim if fails { identical(self, old self) }
  claim identical(@ledger.settings, old @ledger.settings)

  // Each report takes up where the last one left off.
  claim if succeeds { @ledger.received == old @ledger.received + positions.size }
  claim if succeeds { accounts_for(result, old @ledger.reported, @ledger.reported) }
  claim if succeeds {
    adds_frame(old @ledger.history, @ledger.history, time, positions)
  }

  claim if succeeds { is_from(@ledger.history, result) }
  claim if succeeds {
    is_chain(old @ledger.reported_end, result.flights, @ledger.reported_end)
  }

  claim if succeeds {
    every flight in result.flights { is_sound(flight, @ledger.settings) }
  }

  claim if succeeds {
    every it in result.floor_contacts { is_called_fairly(it, @ledger.settings) }
  }

  claim if succeeds {
    adds_report(old @ledger, @ledger, result) and @ledger.has_kept_score()
  }

  if @ledger.now is some(latest) and time <= latest { fail OutOfOrder { latest } }

  var frame = @ledger.receive(time, positions).filter(it => is_in_hall(it.position))
  @sightings.add(frame)
  if edit @ball is some(ball) {
    @tracker.follow(edit frame, since: ball.track.last().time)
    if ball.track.shortened() is some(recent) { ball.move_to(recent) }
    ball.track.follow(edit frame)
  } else {
    @dead_ball.follow(edit frame, edit @tracker)
  }

  @tracker.add(time, frame)

  while @decide(time) {}

  @tracker.forget(@earliest_needed(time))
  if @ball is none {
    @ledger.reject_until(@tracker.oldest().map(it => it - 1us) else time)
  }

  @sightings.forget(@ledger.pending.first()?.time else time)
  @ledger.take_report()
}

// Says that the referee's whistle blew at a time on the frames' clock, which may be up to 1 s
// before the latest frame. If a rally was under way then, a later report has it stopped there.
// But if that rally has already been reported with a landing, this returns its number, and the
// caller has to withdraw its result.
export fn Splitter.whistle(edit self, time: Moment) -> Int? fails BadWhistle {
  claim succeeds
    == (old @ledger.now is some(latest) and 0 <= latest.micros() - time.micros() <= 1_000_000)
  claim if fails { identical(self, old self) }

  // Nothing that has been reported is taken back.
  claim identical(@ledger, old @ledger)

  @whistles.add(time, latest: @ledger.now)
  @whistles.landed_after(time)
}

// Reports all that's still undecided, as if the ball was never seen again.
export fn Splitter.finish(take self) -> Report {
  spec books = old @ledger
  spec last_end = result.flights.last()?.end else books.reported_end

  // No observation is left over, and no touch is left without its next flight.
  claim accounts_for(result, books.reported, books.received) and is_from(books.history, result)
  claim is_chain(books.reported_end, result.flights, last_end)
  claim last_end is not some(end) or end.kind != :touch
  claim every flight in result.flights { is_sound(flight, books.settings) }
  claim every it in result.floor_contacts { is_called_fairly(it, books.settings) }

  // No rally is left open.
  claim keeps_score(
    books.past_flights + result.flights,
    books.past_rallies + result.rallies,
    books.past_floor_contacts + result.floor_contacts,
    open: none,
  )

  claim judges_each_rally(
    books.past_flights + result.flights,
    books.past_rallies + result.rallies,
    books.past_floor_contacts + result.floor_contacts,
    played: [],
    books.settings.net_height,
  )

  while @decide(none) {}

  if @ledger.now is some(now) { @ledger.reject_until(now) }
  @ledger.take_report()
}

// Anything else is a camera's way of saying that it has no idea, such as a NaN.
fn is_in_hall(position: Point) -> Bool {
  position.x.abs() <= 100.0 and position.y.abs() <= 100.0 and -1.0 <= position.z <= 100.0
}

fn Splitter.patience(self) -> Duration { @settings.max_gap + time_to_confirm }

// A track that was last seen before this time can lead to nothing. A serve may be slow to get into
// play, or hidden on the way, and until then its toss has to be kept.
fn Splitter.earliest_needed(self, now: Moment) -> Moment {
  var earliest = now - @patience()
  for track in @tracker.tracks {
    if track.last().time >= now - @patience() and serves.is_serve(track, launch: none) {
      earliest = min(earliest, track.first().time - @settings.max_gap)
    }
  }

  earliest
}

// Makes the next decision, or returns false if that has to wait. `now` is none after the last
// frame.
fn Splitter.decide(edit self, now: Moment?) -> Bool {
  claim if now is not none and old @ledger.now == now { @ledger.now == now }
  claim if now is none and not result { @ball is none and @ledger.tally.rally is none }

  if copy @ball is some(ball) {
    if @follow_to_next_track(ball, now) or @stop_in_flight(ball, now) { return true }
    if not has_passed(ball.track.last().time + @patience(), now) { return false }
    @give_up_on(ball)
    return true
  }

  if @dead_ball.move_on(edit @tracker, @ledger, @sightings, now) { return true }
  if @find_ball(now) or @stop_while_lost(now) { return true }
  if @ledger.tally.rally is some(rally)
      and has_passed(rally.end + rally_timeout + time_to_confirm, now) {
    @ledger.end_rally(none)
    @dead_ball.note_timeout()
    return true
  }

  false
}
