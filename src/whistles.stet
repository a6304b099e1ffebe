// Keeps the referee's whistles until it's known which rally they stop, if any.

// The operator presses a key for a whistle, and may be this late.
const max_lateness = 1s

// Why a whistle was refused. It's `too_early` if it's over 1 s before the latest frame, and
// `too_late` if it's after that frame.
pub type BadWhistle = before_any_frame | too_early | too_late

// `told` is the time of the latest frame when the caller told us of it.
pub data Whistle { time: Moment, told: Moment }

// A rally that was under way from one time until it landed.
type Landed { rally: Int, from: Moment, until: Moment }

// A rally is only recognized a while after it has started, so one whistle may be before its serve
// and the next after it.
pub type Whistles {
  heard: List<Whistle> = [],
  // When the latest rally got under way.
  play_from: Moment? = none,
  // The rallies that a whistle may yet come too late for. A quick serve leaves room for two.
  landed: List<Landed> = [],
}

pub fn Whistles.new() -> Whistles { Whistles {} }

// `latest` is the time of the latest frame.
pub fn Whistles.add(edit self, time: Moment, latest: Moment?) fails BadWhistle {
  told = latest else fail :before_any_frame
  if told - time > max_lateness { fail :too_early }
  if time > told { fail :too_late }
  @heard.push(Whistle { time, told })
}

// A new rally got under way at this time, so no earlier whistle stops it.
pub fn Whistles.start_play(edit self, time: Moment) {
  @play_from = time
  @heard.retain(it => it.time >= time)
}

// The latest rally has this number, and landed at this time.
pub fn Whistles.end_play(edit self, rally: Int, time: Moment) {
  from = @play_from else panic("it got under way")
  @landed.retain(it => time - it.until <= max_lateness)
  @landed.push(Landed { rally, from, until: time })
}

// Returns the number of the rally that was under way at a time, if it has landed since.
pub fn Whistles.landed_after(self, time: Moment) -> Int? {
  @landed.first_where(it => it.from <= time < it.until)?.rally
}

// Returns when the latest rally was first whistled, and when we were first told that it was.
pub fn Whistles.first_in_play(self) -> Whistle? {
  from = try @play_from
  in_play = @heard.filter(it => it.time >= from)
  Whistle { time: try in_play.map(it => it.time).min(), told: in_play[0].told }
}

// Returns the time of that whistle, if it blew before `time`.
pub fn Whistles.before(self, time: Moment) -> Moment? {
  whistle = try @first_in_play()
  if whistle.time < time { whistle.time } else { none }
}
