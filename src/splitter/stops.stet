// Stops a rally at the referee's whistle, once it's clear that the ball hadn't landed first.

part of volley

// A lost ball may have landed before a whistle, so it's given this long to show that. It's as long
// as can be, with the rally still reported within 1.5 s.
const wait_after_whistle = 1450ms

// Stops the rally if the ball has flown on past a whistle.
fn Splitter.stop_in_flight(edit self, ball: Ball, now: Moment?) -> Bool {
  proved require @has_seen(ball.track.last().time) and @has_seen_all(ball.earlier)
  claim @ledger.now == old @ledger.now
  claim result or identical(self, old self)

  whistle = @whistles.first_in_play() else return false
  is_overdue = has_passed(whistle.told + wait_after_whistle, now)
  seen = ball.earlier + ball.track.observations

  // A ball that was picked up again may yet turn out to be a bounce, or the next rally's toss.
  if @ledger.tally.rally is some(rally) and @ledger.last_end?.kind == :unseen {
    if play.heads_away(ball.track) and not is_overdue { return false }
    if @may_have_landed_by(whistle.time, seen) { return false }

    if seen[0].time > whistle.time {
      @tracker.put_back(ball.track)
      @stop(whistle.time, :lost_at(rally.end))
      return true
    }

    if ball.turned_up_as_toss and serves.stays_at_back(ball.track) { return false }
  }

  // An arc may pick up a position or two after it has landed.
  overrun = if is_overdue { 0s } else { time_to_confirm }
  if ball.track.last().time <= whistle.time + overrun { return false }

  @stop(whistle.time, :on(ball.track), seen, ball.role)
  true
}

// Stops the rally if a whistle blew while its ball was lost. It may have ended before that, by a
// landing or a new toss, so a track that could be either is seen out first.
fn Splitter.stop_while_lost(edit self, now: Moment?) -> Bool {
  proved require @ball is none
  claim @ledger.now == old @ledger.now
  claim result or identical(self, old self)

  rally = @ledger.tally.rally else return false
  whistle = @whistles.first_in_play() else return false
  deadline = min(whistle.told + wait_after_whistle, rally.end + rally_timeout + time_to_confirm)
  if whistle.time > rally.end + rally_timeout or not has_passed(deadline, now) { return false }

  for track in @tracker.tracks.filter(it => it.first().time > rally.end) {
    if track.first().time <= whistle.time and serves.is_toss_awaiting_hit(track) { return false }
    if play.is_over_court(track) and @may_have_landed_by(whistle.time, track.observations) {
      return false
    }
  }

  @stop(whistle.time, :lost_at(rally.end))
  true
}

// Whether a flight, if nobody touches it, is the bounce of a lost ball that had landed by a time.
fn Splitter.may_have_landed_by(self, time: Moment, seen: [Observation]) -> Bool {
  landing = @landing_behind(seen) else return false

  // The rest of the flight may move the landing, by more the farther back it has to be traced.
  landing.time - (seen[0].time - landing.time) / 20 <= time
}

// Ends the rally at a whistle. `trail` is none if the ball has come down since. `seen` is the
// flight that hasn't been reported yet, if there is one.
fn Splitter.stop(
  edit self,
  whistle: Moment,
  take trail: Trail?,
  seen: [Observation] = [],
  role: Role = :other,
) {
  proved require @has_seen_all(seen)
  proved require seen.size >= 4 or @ledger.last_end is not some(end) or end.kind != :touch
  proved require if trail is some(:on(track)) { @has_seen(track.last().time) }
  claim @ledger.now == old @ledger.now

  // A touch that has been reported can't be taken back, and a flight has to start there.
  least = if @ledger.last_end?.kind == :touch { confirmations } else { 0 }
  left = seen.first_items(max(seen.count(it => it.time <= whistle), least))
  if left.size >= confirmations {
    time = left[left.size - 1].time
    position = Fit.of_closing(left, @settings).arc.position_at(time)
    end = Contact { kind: :unseen, time, position, is_estimate: true }

    // Only its hit makes a flight a toss, and that has been cut off.
    @ledger.add_flight(left, end, if role == :toss { :other } else { role })
  }

  @ledger.end_rally(none, is_whistled: true)
  @ball = none
  @dead_ball.note_whistle(whistle, trail)
}
