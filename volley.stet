// Divides noisy ball positions into flights, touches and rallies.
//
// The tracker sorts positions into arcs. This module follows the ball in play from one arc to the
// next, and hands each to the ledger once it knows how that flight ended.

import ./src/arc { Fit }
import ./src/court { Observation, Point }
import ./src/dead_ball { DeadBall }
import ./src/flight { Contact }
import ./src/holds { Sightings }
import ./src/ledger {
  Ledger, Report, accounts_for, adds_frame, adds_report, is_chain, is_from, is_sound,
}
import ./src/link { Meeting }
import ./src/naming { Role }
import ./src/play
import ./src/rulebook { is_called_fairly, judges_each_rally }
import ./src/score { keeps_score }
import ./src/serves
import ./src/settings { BadSetting, Settings }
import ./src/track { Track, confirmations, is_frame_at }
import ./src/tracker { Tracker }
import ./src/trail { Trail }
import ./src/waits { has_passed, is_watched, rally_timeout, time_to_confirm, time_to_settle }
import ./src/whistles { BadWhistle, Whistles }

// A lost ball may have landed before a whistle, so it's given this long to show that. It's as long
// as can be, with the rally still reported within 1.5 s.
const wait_after_whistle = 1450ms

// A frame's time wasn't after `latest`.
pub data OutOfOrder { latest: Moment }

// Follows the ball on one court.
pub type Splitter {
  settings: Settings,
  ledger: Ledger,
  tracker: Tracker,
  // These show whether a ball was held before it was tossed.
  sightings: Sightings,
  // The flight that's under way.
  ball: Ball? = none,
  whistles: Whistles = Whistles(),
  dead_ball: DeadBall,
}
  // A touch is always followed by a flight.
  claim if @ledger.last_end is some(end) and end.kind == :touch { @ball is not none }
  claim every track in @tracker.tracks { @has_seen(track.last().time) }
  claim if @ball is some(ball) {
    @has_seen(ball.track.last().time) and @has_seen_all(ball.earlier)
  }
  claim if @ball is some(ball) and ball.turned_up_as_toss {
    @ledger.last_end is not some(end) or end.kind != :touch
  }
  claim if @dead_ball.trail is some(:on(track)) { @has_seen(track.last().time) }
  claim @settings.max_gap >= 0s and @settings.frame_interval > 0s

// The frames have got as far as this time.
spec fn Splitter.has_seen(self, time: Moment) -> Bool { @ledger.now is some(now) and time <= now }

spec fn Splitter.has_seen_all(self, observations: [Observation]) -> Bool {
  every it in observations { @has_seen(it.time) }
}

spec fn Splitter.differs_only_in_bounces(self, other: Splitter) -> Bool {
  identical(self, Splitter { ..other, dead_ball: @dead_ball })
    and @dead_ball.differs_only_in_bounces(other.dead_ball)
}

type Ball {
  // The arc that it's on now.
  track: Track,
  // Its flight's observations from before that arc, if one arc couldn't follow it all the way.
  earlier: List<Observation> = [],
  role: Role = :other,
  // It was picked up as the ball that was lost, and it started as a toss does. So it may turn out
  // to be the next rally's.
  turned_up_as_toss: Bool = false,
}

// Carries the flight on along a track that takes over from the ball's own.
fn Ball.move_to(edit self, take track: Track) {
  @earlier.extend(@track.observations.filter(it => it.time < track.first().time))
  @track = track
}

// Suits men's play, filmed at 60 frames a second with 2 cm of noise.
export fn default_settings() -> Settings { Settings {} }

// Fails if a setting is outside the range that its comment gives.
export fn Splitter.new(settings: Settings) -> Splitter fails BadSetting {
  claim succeeds
    == (1ms <= settings.frame_interval <= 50ms
      and 0.0 <= settings.noise <= 0.1
      and 0.0 < settings.net_height < F64.infinity()
      and 200ms <= settings.max_gap <= 2s
      and settings.min_speed_observations >= 4)

  claim if succeeds {
    identical(result.ledger.settings, settings)
      and result.ledger.now is none
      and result.ledger.received == 0
      and result.ledger.reported == 0
      and result.ledger.reported_end is none
      and result.ledger.past_flights.is_empty()
      and result.ledger.past_rallies.is_empty()
      and result.ledger.past_floor_contacts.is_empty()
  }

  settings.check()
  Splitter {
    settings,
    ledger: Ledger(settings),
    tracker: Tracker(settings),
    sightings: Sightings(settings),
    dead_ball: DeadBall(settings),
  }
}

// Takes the positions of all the balls in one frame, in any order, and returns what that decides.
// Push a frame even if it has none, so that the splitter knows that time has passed.
export fn Splitter.push(edit self, time: Moment, positions: [Point]) -> Report fails OutOfOrder {
  // `now` is none until a frame is taken, and from then on it's the time of the last one.
  claim fails == (old @ledger.now is some(latest) and time <= latest)
  claim if succeeds { @ledger.now == time }
  claim if fails { identical(self, old self) }
  claim identical(@ledger.settings, old @ledger.settings)

  // Each report takes up where the last one left off.
  claim if succeeds { @ledger.received == old @ledger.received + positions.size }
  claim if succeeds { accounts_for(result, old @ledger.reported, @ledger.reported) }
  claim if succeeds {
    adds_frame(old @ledger.history, @ledger.history, time, positions)
  }

  claim if succeeds { is_from(@ledger.history, result) }
  claim if succeeds {
    is_chain(old @ledger.reported_end, result.flights, @ledger.reported_end)
  }

  claim if succeeds {
    every flight in result.flights { is_sound(flight, @ledger.settings) }
  }

  claim if succeeds {
    every it in result.floor_contacts { is_called_fairly(it, @ledger.settings) }
  }

  claim if succeeds {
    adds_report(old @ledger, @ledger, result) and @ledger.has_kept_score()
  }

  if @ledger.now is some(latest) and time <= latest { fail OutOfOrder { latest } }

  var frame = @ledger.receive(time, positions).filter(it => is_in_hall(it.position))
  @sightings.add(frame)
  if edit @ball is some(ball) {
    @tracker.follow(edit frame, since: ball.track.last().time)
    if ball.track.shortened() is some(recent) { ball.move_to(recent) }
    ball.track.follow(edit frame)
  } else {
    @dead_ball.follow(edit frame, edit @tracker)
  }

  @tracker.add(time, frame)

  while @decide(time) {}

  @tracker.forget(@earliest_needed(time))
  if @ball is none {
    @ledger.reject_until(@tracker.oldest().map(it => it - 1us) else time)
  }

  @sightings.forget(@ledger.pending.first()?.time else time)
  @ledger.take_report()
}

// Says that the referee's whistle blew at a time on the frames' clock, which may be up to 1 s
// before the latest frame. If a rally was under way then, a later report has it stopped there.
// But if that rally has already been reported with a landing, this returns its number, and the
// caller has to withdraw its result.
export fn Splitter.whistle(edit self, time: Moment) -> Int? fails BadWhistle {
  claim succeeds
    == (old @ledger.now is some(latest) and 0 <= latest.micros() - time.micros() <= 1_000_000)
  claim if fails { identical(self, old self) }

  // Nothing that has been reported is taken back.
  claim identical(@ledger, old @ledger)

  @whistles.add(time, latest: @ledger.now)
  @whistles.landed_after(time)
}

// Reports all that's still undecided, as if the ball was never seen again.
export fn Splitter.finish(take self) -> Report {
  spec books = old @ledger
  spec last_end = result.flights.last()?.end else books.reported_end

  // No observation is left over, and no touch is left without its next flight.
  claim accounts_for(result, books.reported, books.received) and is_from(books.history, result)
  claim is_chain(books.reported_end, result.flights, last_end)
  claim last_end is not some(end) or end.kind != :touch
  claim every flight in result.flights { is_sound(flight, books.settings) }
  claim every it in result.floor_contacts { is_called_fairly(it, books.settings) }

  // No rally is left open.
  claim keeps_score(
    books.past_flights + result.flights,
    books.past_rallies + result.rallies,
    books.past_floor_contacts + result.floor_contacts,
    open: none,
  )

  claim judges_each_rally(
    books.past_flights + result.flights,
    books.past_rallies + result.rallies,
    books.past_floor_contacts + result.floor_contacts,
    played: [],
    books.settings.net_height,
  )

  while @decide(none) {}

  if @ledger.now is some(now) { @ledger.reject_until(now) }
  @ledger.take_report()
}

// Anything else is a camera's way of saying that it has no idea, such as a NaN.
fn is_in_hall(position: Point) -> Bool {
  position.x.abs() <= 100.0 and position.y.abs() <= 100.0 and -1.0 <= position.z <= 100.0
}

fn Splitter.patience(self) -> Duration { @settings.max_gap + time_to_confirm }

// A track that was last seen before this time can lead to nothing. A serve may be slow to get into
// play, or hidden on the way, and until then its toss has to be kept.
fn Splitter.earliest_needed(self, now: Moment) -> Moment {
  var earliest = now - @patience()
  for track in @tracker.tracks {
    if track.last().time >= now - @patience() and serves.is_serve(track, launch: none) {
      earliest = min(earliest, track.first().time - @settings.max_gap)
    }
  }

  earliest
}

// Makes the next decision, or returns false if that has to wait. `now` is none after the last
// frame.
fn Splitter.decide(edit self, now: Moment?) -> Bool {
  claim if now is not none and old @ledger.now == now { @ledger.now == now }
  claim if now is none and not result { @ball is none and @ledger.rally is none }

  if copy @ball is some(ball) {
    if @follow_to_next_track(ball, now) or @stop_in_flight(ball, now) { return true }
    if not has_passed(ball.track.last().time + @patience(), now) { return false }
    @give_up_on(ball)
    return true
  }

  if @dead_ball.move_on(edit @tracker, @ledger, @sightings, now) { return true }
  if @find_ball(now) or @stop_while_lost(now) { return true }
  if @ledger.rally is some(rally) and has_passed(rally.end + rally_timeout + time_to_confirm, now) {
    @ledger.end_rally(none)
    @dead_ball.note_timeout()
    return true
  }

  false
}

// Stops the rally if the ball has flown on past a whistle.
fn Splitter.stop_in_flight(edit self, ball: Ball, now: Moment?) -> Bool {
  proved require @has_seen(ball.track.last().time) and @has_seen_all(ball.earlier)
  claim @ledger.now == old @ledger.now
  claim result or identical(self, old self)

  whistle = @whistles.first_in_play() else return false
  is_overdue = has_passed(whistle.told + wait_after_whistle, now)
  seen = ball.earlier + ball.track.observations

  // A ball that was picked up again may yet turn out to be a bounce, or the next rally's toss.
  if @ledger.rally is some(rally) and @ledger.last_end?.kind == :unseen {
    if play.heads_away(ball.track) and not is_overdue { return false }
    if @may_have_landed_by(whistle.time, seen) { return false }

    if seen[0].time > whistle.time {
      @tracker.put_back(ball.track)
      @stop(whistle.time, :lost_at(rally.end))
      return true
    }

    if ball.turned_up_as_toss and serves.stays_at_back(ball.track) { return false }
  }

  // An arc may pick up a position or two after it has landed.
  overrun = if is_overdue { 0s } else { time_to_confirm }
  if ball.track.last().time <= whistle.time + overrun { return false }

  @stop(whistle.time, :on(ball.track), seen, ball.role)
  true
}

// Stops the rally if a whistle blew while its ball was lost. It may have ended before that, by a
// landing or a new toss, so a track that could be either is seen out first.
fn Splitter.stop_while_lost(edit self, now: Moment?) -> Bool {
  proved require @ball is none
  claim @ledger.now == old @ledger.now
  claim result or identical(self, old self)

  rally = @ledger.rally else return false
  whistle = @whistles.first_in_play() else return false
  deadline = min(whistle.told + wait_after_whistle, rally.end + rally_timeout + time_to_confirm)
  if whistle.time > rally.end + rally_timeout or not has_passed(deadline, now) { return false }

  for track in @tracker.tracks.filter(it => it.first().time > rally.end) {
    if track.first().time <= whistle.time and serves.is_toss_awaiting_hit(track) { return false }
    if play.is_over_court(track) and @may_have_landed_by(whistle.time, track.observations) {
      return false
    }
  }

  @stop(whistle.time, :lost_at(rally.end))
  true
}

// Whether a flight, if nobody touches it, is the bounce of a lost ball that had landed by a time.
fn Splitter.may_have_landed_by(self, time: Moment, seen: [Observation]) -> Bool {
  landing = @landing_behind(seen) else return false

  // The rest of the flight may move the landing, by more the farther back it has to be traced.
  landing.time - (seen[0].time - landing.time) / 20 <= time
}

// Returns where the rally's ball landed, if it was lost and a flight could be its bounce.
fn Splitter.landing_behind(self, seen: [Observation]) -> Contact? {
  claim if result is some(it) {
    it.is_estimate
      and @ledger.rally is some(rally)
      and rally.end <= it.time <= seen[0].time
      and @ledger.last_end is some(end)
      and end.kind == :unseen
  }

  lost = try @ledger.last_end
  if @ledger.rally is none or lost.kind != :unseen { return none }
  play.bounce_since(lost, seen, Fit.of_opening(seen, @settings))
}

// Ends the rally at a whistle. `trail` is none if the ball has come down since. `seen` is the
// flight that hasn't been reported yet, if there is one.
fn Splitter.stop(
  edit self,
  whistle: Moment,
  take trail: Trail?,
  seen: [Observation] = [],
  role: Role = :other,
) {
  proved require @has_seen_all(seen)
  proved require seen.size >= 4 or @ledger.last_end is not some(end) or end.kind != :touch
  proved require if trail is some(:on(track)) { @has_seen(track.last().time) }
  claim @ledger.now == old @ledger.now

  // A touch that has been reported can't be taken back, and a flight has to start there.
  least = if @ledger.last_end?.kind == :touch { confirmations } else { 0 }
  left = seen.first_items(max(seen.count(it => it.time <= whistle), least))
  if left.size >= confirmations {
    time = left[left.size - 1].time
    position = Fit.of_closing(left, @settings).arc.position_at(time)
    end = Contact { kind: :unseen, time, position, is_estimate: true }

    // Only its hit makes a flight a toss, and that has been cut off.
    @ledger.add_flight(left, end, if role == :toss { :other } else { role })
  }

  @ledger.end_rally(none, is_whistled: true)
  @ball = none
  @dead_ball.note_whistle(whistle, trail)
}

// Moves on to the track that the ball's own leads to, if there is one yet.
fn Splitter.follow_to_next_track(edit self, ball: Ball, now: Moment?) -> Bool {
  proved require @ball is some(it) and identical(it, ball)
  claim @ledger.now == old @ledger.now
  claim result or identical(self, old self)

  for next in @successors(ball.track) {
    is_close = next.first().time - ball.track.last().time <= time_to_settle
    wait = if is_close { time_to_settle } else { time_to_confirm }
    if not has_passed(next.first().time + wait, now) { continue }

    if link.join(ball.track, next) is some(track) {
      @tracker.remove(next)
      @ball = Ball { ..ball, track }
      return true
    }

    is_confirmed = is_watched(next, now)
    if play.contact_between(ball.track, next) is some(meeting)
        and play.rules_out_spare(meeting, @tracker.tracks)
        and not @sightings.is_caught(meeting, ball.track, next) {
      // Any serve is watched for this long before it's judged.
      if ball.turned_up_as_toss and serves.ends_as_toss(meeting) and not is_confirmed {
        return false
      }

      // This is `serves.is_toss_and_serve`, but the toss's start was judged when it was picked up,
      // since the ball may have moved on to another arc by now.
      @tracker.remove(next)
      if ball.turned_up_as_toss and serves.is_servers_hit(meeting, meeting.after) {
        @start_next_rally(meeting, ball.earlier)
      } else {
        @pass_through(meeting, ball.earlier, ball.role)
      }

      return true
    }

    // A light touch takes a while to show, and until then it looks like a sway.
    if link.carry_on(ball.track, next) is some(track) {
      if not is_confirmed { return false }

      @tracker.remove(next)
      var moved = ball
      moved.move_to(track)
      @ball = moved
      return true
    }
  }

  false
}

// Returns the tracks that may come next, earliest first. If a whole flight over the court lies
// between two tracks, one doesn't lead to the other, even if their arcs happen to cross.
fn Splitter.successors(self, track: Track) -> List<Track> {
  claim every next in result { @has_seen(next.last().time) }

  later = @tracker.tracks.filter(it => link.may_follow(track, it, @settings.max_gap))
  between = later.filter(it => it.first().time > track.last().time and play.is_over_court(it))
  later
    .filter(next => between.all(it => it.last().time >= next.first().time))
    .sorted_by(it => it.first().time)
}

// Ends a flight at a contact. The ball goes on, unless that was with the floor, or a whistle leaves
// too little of the next flight.
fn Splitter.pass_through(edit self, meeting: Meeting, earlier: [Observation], role: Role) {
  proved require link.is_confirmed(meeting) and @has_seen(meeting.after.last().time)
  proved require @has_seen_all(earlier)
  claim @ledger.now == old @ledger.now

  before = if role == :toss and earlier.is_empty() {
    @sightings.without_hold(meeting.before)
  } else {
    meeting.before
  }

  seen = earlier + before.observations + meeting.overlooked(@ledger.pending)
  unseen_for = meeting.after.first().time - seen[seen.size - 1].time
  contact = Contact {
    kind: if meeting.is_on_floor { :floor } else { :touch },
    time: meeting.time,
    position: meeting.position,
    is_estimate: unseen_for > @settings.longest_step(),
  }

  if meeting.is_on_floor {
    @come_down(seen, contact, role)
    @tracker.put_back(meeting.after)
    @dead_ball.note_bounce(meeting.after, @tracker.tracks)
  } else if @whistles.before(meeting.after.observations[confirmations - 1].time) is some(whistle) {
    @stop(whistle, :on(meeting.after), seen, role)
  } else {
    was_pass = role == :serve and serves.is_pass(meeting)
    @ledger.add_flight(seen, contact, if was_pass { :other } else { role })
    @ball = Ball { track: meeting.after, role: if role == :toss { :serve } else { :other } }
  }
}

// Ends the rally with a flight that came down to the floor. If the ball was lost before that,
// it may have been a bounce already.
fn Splitter.come_down(edit self, seen: [Observation], landing: Contact, role: Role) {
  proved require seen.size >= 4 and @has_seen_all(seen) and landing.kind == :floor
  claim if (old self).has_seen(landing.time) { @ledger.now == old @ledger.now }

  if @landing_behind(seen) is some(bounce) { @land(bounce) } else { @land(landing, seen, role) }
}

// Ends the rally at a landing, unless a whistle came first. `seen` is the flight that ends there.
// It's empty if the ball was lost, and was found to have landed since.
fn Splitter.land(edit self, landing: Contact, seen: [Observation] = [], role: Role = :other) {
  proved require if seen.is_empty() {
    (@ledger.last_end is not some(end) or end.kind != :touch)
      and @ledger.rally is some(rally)
      and rally.end <= landing.time
      and landing.is_estimate
      and @has_seen(landing.time)
  } else {
    seen.size >= 4 and @has_seen_all(seen) and landing.kind == :floor
  }

  claim if (old self).has_seen(landing.time) { @ledger.now == old @ledger.now }

  if @whistles.before(landing.time) is some(whistle) {
    @stop(whistle, trail: none, seen, role)
    return
  }

  if seen.is_empty() { @ledger.end_rally(landing) } else { @ledger.add_flight(seen, landing, role) }
  @ball = none
  @whistles.end_play(@ledger.rally_count, landing.time)
  @dead_ball.note_landing(landing.time)
}

// Ends a flight that nothing was seen to follow.
fn Splitter.give_up_on(edit self, ball: Ball) {
  proved require @has_seen(ball.track.last().time) and @has_seen_all(ball.earlier)
  claim if (old self).has_seen(ball.track.last().time + @patience()) {
    @ledger.now == old @ledger.now
  }

  (seen, last) = (ball.earlier + ball.track.observations, ball.track.last().time)
  fall = ball.track.before_bounce()
  if play.landing_after(fall, @settings.longest_step()) is some(landing)
      and not @tracker.tracks.any(it => play.shows_ball_stayed_up(it, fall, landing)) {
    @come_down(ball.earlier + fall.observations, landing, ball.role)
    if not landing.is_estimate { @dead_ball.note_fall(fall) }
  } else if @whistles.before(last) is some(whistle) {
    @stop(whistle, :on(ball.track), seen, ball.role)
  } else {
    position = ball.track.fit.arc.position_at(last)
    end = Contact { kind: :unseen, time: last, position, is_estimate: true }
    @ledger.add_flight(seen, end, ball.role)
    @ball = none
  }
}

// Looks for the ball in play, at the start of a rally or after it was lost.
fn Splitter.find_ball(edit self, now: Moment?) -> Bool {
  proved require @ball is none
  claim @ledger.now == old @ledger.now
  claim result or @differs_only_in_bounces(old self)

  free = @tracker.tracks.filter(it => @ledger.is_free(it)).sorted_by(it => it.first().time)
  for track in free {
    if not is_watched(track, now) { break }

    if @ledger.rally is some(rally) {
      is_in_time = rally.end < track.first().time <= rally.end + rally_timeout
      if not (is_in_time and play.is_over_court(track)) { continue }

      @pick_up(track, free, lost_at: rally.end)
      return true
    }

    if @dead_ball.is_bounce(track) { continue }
    if play.can_start_rally(track, free, @settings.max_gap) and @start_rally(track, free) {
      return true
    }
  }

  false
}

// Takes a track for the ball that was lost, unless it's a serve from one of the others.
fn Splitter.pick_up(edit self, track: Track, others: [Track], lost_at: Moment) {
  proved require @ball is none and @has_seen(track.last().time)
  proved require @ledger.rally is some(rally) and rally.end == lost_at < track.first().time
  claim @ledger.now == old @ledger.now

  @tracker.remove(track)
  earliest = max(lost_at, track.first().time - @settings.longest_step())
  if @lead_in(track, others) is some(hit) and serves.is_toss_and_serve(hit, track) {
    @start_next_rally(hit, earlier: [])
  } else if play.bounce_before(track, earliest) is some(landing) {
    @land(landing)
    @tracker.put_back(track)
    @dead_ball.note_bounce(track, @tracker.tracks)
  } else {
    @ball = Ball { track, turned_up_as_toss: serves.starts_as_toss(track) }
  }
}

// Ends a rally where its ball was lost, and starts the next with a toss and its serve.
fn Splitter.start_next_rally(edit self, hit: Meeting, earlier: [Observation]) {
  proved require link.is_confirmed(hit) and @has_seen(hit.after.last().time)
  proved require @has_seen_all(earlier)
  proved require @ledger.last_end is not some(end) or end.kind != :touch
  claim @ledger.now == old @ledger.now

  tossed_at = earlier.first()?.time else hit.before.first().time
  @ledger.end_rally(none, is_whistled: @whistles.before(tossed_at) is not none)
  @whistles.start_play(hit.time)
  @pass_through(hit, earlier, role: :toss)
}

// Returns the contact by which one of the other tracks led to this one. The longest is likeliest.
fn Splitter.lead_in(self, track: Track, others: [Track]) -> Meeting? {
  claim if result is some(it) {
    link.is_confirmed(it) and it.after.last().time <= track.last().time
  }

  meetings = others
    .filter(it => link.may_follow(it, track, @settings.max_gap))
    .filter_map(it => play.lead_in(it, track))
    .sorted_by(it => it.before.observations.size)

  // A dribble may be longer than the toss after it, and its arc may run on to meet the serve.
  meetings.last_where(it => {
    not meetings.any(toss => @sightings.may_be_held_between(it.before, toss.before))
  })
}

// The flight that led up to the track comes first, if it was seen. That's how a serve's toss gives
// the moment of its launch.
fn Splitter.start_rally(edit self, track: Track, others: [Track]) -> Bool {
  proved require @has_seen(track.last().time)
  claim @ledger.now == old @ledger.now
  claim result or @differs_only_in_bounces(old self)

  toss = @lead_in(track, others)
  if toss is some(meeting)
      and play.bounce_in(meeting, track, @settings.longest_step()) is some(bounce) {
    @dead_ball.note_bounce(bounce, @tracker.tracks)
    return false
  }

  is_serve = serves.is_serve(track, launch: toss?.position)
  if not is_serve and @dead_ball.allows_only_serves_at(track.first().time) { return false }

  @tracker.remove(track)
  @dead_ball.note_new_rally()
  if toss is some(meeting) {
    @whistles.start_play(if is_serve { meeting.time } else { meeting.before.first().time })
    @pass_through(meeting, earlier: [], role: if is_serve { :toss } else { :other })
  } else {
    @whistles.start_play(track.first().time)
    @ball = Ball { track, role: if is_serve { :serve } else { :other } }
  }

  true
}
