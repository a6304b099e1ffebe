// Follows the ball in play from one arc to the next, and hands each flight to the ledger once it
// knows how that ended.

part of volley

type Ball {
  // The arc that it's on now.
  track: Track,
  // Its flight's observations from before that arc, if one arc couldn't follow it all the way.
  earlier: List<Observation> = [],
  role: Role = :other,
  // It was picked up as the ball that was lost, and it started as a toss does. So it may turn out
  // to be the next rally's.
  turned_up_as_toss: Bool = false,
}

// Carries the flight on along a track that takes over from the ball's own.
fn Ball.move_to(edit self, take track: Track) {
  @earlier.extend(@track.observations.filter(it => it.time < track.first().time))
  @track = track
}

// Moves on to the track that the ball's own leads to, if there is one yet.
fn Splitter.follow_to_next_track(edit self, ball: Ball, now: Moment?) -> Bool {
  proved require @ball is some(it) and identical(it, ball)
  claim @ledger.now == old @ledger.now
  claim result or identical(self, old self)

  for next in @successors(ball.track) {
    is_close = next.first().time - ball.track.last().time <= time_to_settle
    wait = if is_close { time_to_settle } else { time_to_confirm }
    if not has_passed(next.first().time + wait, now) { continue }

    if link.join(ball.track, next) is some(track) {
      @tracker.remove(next)
      @ball = Ball { ..ball, track }
      return true
    }

    is_confirmed = is_watched(next, now)
    if link.meet(ball.track, next) is some(meeting)
        and play.rules_out_spare(meeting, @tracker.tracks)
        and not @sightings.is_caught(meeting, ball.track, next) {
      // Any serve is watched for this long before it's judged.
      if ball.turned_up_as_toss and serves.ends_as_toss(meeting) and not is_confirmed {
        return false
      }

      // This is `serves.is_toss_and_serve`, but the toss's start was judged when it was picked up,
      // since the ball may have moved on to another arc by now.
      @tracker.remove(next)
      if ball.turned_up_as_toss and serves.is_servers_hit(meeting, meeting.after) {
        @start_next_rally(meeting, ball.earlier)
      } else {
        @pass_through(meeting, ball.earlier, ball.role)
      }

      return true
    }

    // A light touch takes a while to show, and until then it looks like a sway.
    if link.follow_sway(ball.track, next) is some(track) {
      if not is_confirmed { return false }

      @tracker.remove(next)
      var moved = ball
      moved.move_to(track)
      @ball = moved
      return true
    }
  }

  false
}

// Returns the tracks that may come next, earliest first. If a whole flight over the court lies
// between two tracks, one doesn't lead to the other, even if their arcs happen to cross.
fn Splitter.successors(self, track: Track) -> List<Track> {
  claim every next in result { @has_seen(next.last().time) }

  later = @tracker.tracks.filter(it => link.may_follow(track, it, @settings.max_gap))
  between = later.filter(it => it.first().time > track.last().time and play.is_over_court(it))
  later
    .filter(next => between.all(it => it.last().time >= next.first().time))
    .sorted_by(it => it.first().time)
}

// Ends a flight at a contact. The ball goes on, unless that was with the floor, or a whistle leaves
// too little of the next flight.
fn Splitter.pass_through(edit self, meeting: Meeting, earlier: [Observation], role: Role) {
  proved require link.is_confirmed(meeting) and @has_seen(meeting.after.last().time)
  proved require @has_seen_all(earlier)
  claim @ledger.now == old @ledger.now

  before = if role == :toss and earlier.is_empty() {
    @sightings.without_hold(meeting.before)
  } else {
    meeting.before
  }

  seen = earlier + before.observations + meeting.overlooked(@ledger.pending)
  unseen_for = meeting.after.first().time - seen[seen.size - 1].time
  is_estimate = unseen_for > @settings.longest_step()
  Meeting { time, position, .. } = meeting

  if play.is_on_floor(meeting) {
    @come_down(seen, Contact.on_floor(time, position, is_estimate), role)
    @tracker.put_back(meeting.after)
    @dead_ball.note_bounce(meeting.after, @tracker.tracks)
  } else if @whistles.before(meeting.after.observations[confirmations - 1].time) is some(whistle) {
    @stop(whistle, :on(meeting.after), seen, role)
  } else {
    touch = Contact { kind: :touch, time, position, is_estimate }
    was_pass = role == :serve and serves.is_pass(meeting)
    @ledger.add_flight(seen, touch, if was_pass { :other } else { role })
    @ball = Ball { track: meeting.after, role: if role == :toss { :serve } else { :other } }
  }
}

// Ends a flight that nothing was seen to follow.
fn Splitter.give_up_on(edit self, ball: Ball) {
  proved require @has_seen(ball.track.last().time) and @has_seen_all(ball.earlier)
  claim if (old self).has_seen(ball.track.last().time + @patience()) {
    @ledger.now == old @ledger.now
  }

  (seen, last) = (ball.earlier + ball.track.observations, ball.track.last().time)
  fall = ball.track.before_bounce()
  if play.landing_after(fall, @settings.longest_step()) is some(landing)
      and not @tracker.tracks.any(it => play.shows_ball_stayed_up(it, fall, landing)) {
    @come_down(ball.earlier + fall.observations, landing, ball.role)
    if not landing.is_estimate { @dead_ball.note_fall(fall) }
  } else if @whistles.before(last) is some(whistle) {
    @stop(whistle, :on(ball.track), seen, ball.role)
  } else {
    position = ball.track.fit.arc.position_at(last)
    end = Contact { kind: :unseen, time: last, position, is_estimate: true }
    @ledger.add_flight(seen, end, ball.role)
    @ball = none
  }
}

// Ends the rally with a flight that came down to the floor. If the ball was lost before that,
// it may have been a bounce already.
fn Splitter.come_down(edit self, seen: [Observation], landing: Contact, role: Role) {
  proved require seen.size >= 4 and @has_seen_all(seen) and landing.kind == :floor
  claim if (old self).has_seen(landing.time) { @ledger.now == old @ledger.now }

  if @landing_behind(seen) is some(bounce) { @land(bounce) } else { @land(landing, seen, role) }
}

// Returns where the rally's ball landed, if it was lost and a flight could be its bounce.
fn Splitter.landing_behind(self, seen: [Observation]) -> Contact? {
  claim if result is some(it) {
    it.is_estimate
      and @ledger.tally.rally is some(rally)
      and rally.end <= it.time <= seen[0].time
      and @ledger.last_end is some(end)
      and end.kind == :unseen
  }

  lost = try @ledger.last_end
  if @ledger.tally.rally is none or lost.kind != :unseen { return none }
  play.bounce_since(lost, seen, Fit.of_opening(seen, @settings))
}

// Ends the rally at a landing, unless a whistle came first. `seen` is the flight that ends there.
// It's empty if the ball was lost, and was found to have landed since.
fn Splitter.land(edit self, landing: Contact, seen: [Observation] = [], role: Role = :other) {
  proved require if seen.is_empty() {
    (@ledger.last_end is not some(end) or end.kind != :touch)
      and @ledger.tally.rally is some(rally)
      and rally.end <= landing.time
      and landing.is_estimate
      and @has_seen(landing.time)
  } else {
    seen.size >= 4 and @has_seen_all(seen) and landing.kind == :floor
  }

  claim if (old self).has_seen(landing.time) { @ledger.now == old @ledger.now }

  if @whistles.before(landing.time) is some(whistle) {
    @stop(whistle, trail: none, seen, role)
    return
  }

  if seen.is_empty() { @ledger.end_rally(landing) } else { @ledger.add_flight(seen, landing, role) }
  @ball = none
  @whistles.end_play(@ledger.tally.rally_count, landing.time)
  @dead_ball.note_landing(landing.time)
}
