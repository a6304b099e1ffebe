// Looks for the ball while none is in play. That starts a rally, or goes on with one whose ball was
// lost.

part of volley

// Looks for the ball in play, at the start of a rally or after it was lost.
fn Splitter.find_ball(edit self, now: Moment?) -> Bool {
  proved require @ball is none
  claim @ledger.now == old @ledger.now
  claim result or @differs_only_in_bounces(old self)

  free = @tracker.tracks.filter(it => @ledger.is_free(it)).sorted_by(it => it.first().time)
  for track in free {
    if not is_watched(track, now) { break }

    if @ledger.tally.rally is some(rally) {
      is_in_time = rally.end < track.first().time <= rally.end + rally_timeout
      if not (is_in_time and play.is_over_court(track)) { continue }

      @pick_up(track, free, lost_at: rally.end)
      return true
    }

    if play.can_start_rally(track, free, @settings.max_gap)
        and not @dead_ball.is_bounce(track)
        and @start_rally(track, free) {
      return true
    }
  }

  false
}

// The flight that led up to the track comes first, if it was seen. That's how a serve's toss gives
// the moment of its launch.
fn Splitter.start_rally(edit self, track: Track, others: [Track]) -> Bool {
  proved require @has_seen(track.last().time)
  claim @ledger.now == old @ledger.now
  claim result or @differs_only_in_bounces(old self)

  toss = @choose_lead_in(track, others)
  if toss is some(meeting)
      and play.bounce_in(meeting, track, @settings.longest_step()) is some(bounce) {
    @dead_ball.note_bounce(bounce, @tracker.tracks)
    return false
  }

  is_serve = serves.is_serve(track, launch: toss?.position)
  if not is_serve and @dead_ball.allows_only_serves_at(track.first().time) { return false }

  @tracker.remove(track)
  @dead_ball.note_new_rally()
  if toss is some(meeting) {
    @whistles.start_play(if is_serve { meeting.time } else { meeting.before.first().time })
    @pass_through(meeting, earlier: [], role: if is_serve { :toss } else { :other })
  } else {
    @whistles.start_play(track.first().time)
    @ball = Ball { track, role: if is_serve { :serve } else { :other } }
  }

  true
}

// Takes a track for the ball that was lost, unless it's a serve from one of the others.
fn Splitter.pick_up(edit self, track: Track, others: [Track], lost_at: Moment) {
  proved require @ball is none and @has_seen(track.last().time)
  proved require @ledger.tally.rally is some(rally) and rally.end == lost_at < track.first().time
  claim @ledger.now == old @ledger.now

  @tracker.remove(track)
  earliest = max(lost_at, track.first().time - @settings.longest_step())
  if @choose_lead_in(track, others) is some(hit) and serves.is_toss_and_serve(hit, track) {
    @start_next_rally(hit, earlier: [])
  } else if play.bounce_before(track, earliest) is some(landing) {
    @land(landing)
    @tracker.put_back(track)
    @dead_ball.note_bounce(track, @tracker.tracks)
  } else {
    @ball = Ball { track, turned_up_as_toss: serves.starts_as_toss(track) }
  }
}

// Ends a rally where its ball was lost, and starts the next with a toss and its serve.
fn Splitter.start_next_rally(edit self, hit: Meeting, earlier: [Observation]) {
  proved require link.is_confirmed(hit) and @has_seen(hit.after.last().time)
  proved require @has_seen_all(earlier)
  proved require @ledger.last_end is not some(end) or end.kind != :touch
  claim @ledger.now == old @ledger.now

  tossed_at = earlier.first()?.time else hit.before.first().time
  @ledger.end_rally(none, is_whistled: @whistles.before(tossed_at) is not none)
  @whistles.start_play(hit.time)
  @pass_through(hit, earlier, role: :toss)
}

// Returns the contact by which one of the other tracks led to this one. The longest is likeliest.
fn Splitter.choose_lead_in(self, track: Track, others: [Track]) -> Meeting? {
  claim if result is some(it) {
    link.is_confirmed(it) and it.after.last().time <= track.last().time
  }

  meetings = others
    .filter(it => link.may_follow(it, track, @settings.max_gap))
    .filter_map(it => play.lead_in(it, track))
    .sorted_by(it => it.before.observations.size)

  // A dribble may be longer than the toss after it, and its arc may run on to meet the serve.
  meetings.last_where(it => {
    not meetings.any(toss => @sightings.may_be_held_between(it.before, toss.before))
  })
}
