// Says what kind of flight each one is, and which side played it.

import ./court { Side, net_reach, side_of }
import ./flight { Contact, NetCrossing, Summary }

// `net` is a ball that comes off the net. `unknown` is one that started out of sight, or follows
// such a ball without crossing the net.
pub type FlightKind = serve | toss | net | block | attack | free_ball | pass | set | unknown

// A flight's part in starting its rally. Only the splitter, which saw the launch, can tell that.
pub type Role = toss | serve | other

// A ball that's first seen this close to the net, and this soon after it was lost, came from there.
const unseen_net_reach = 0.5
const max_unseen_spike = 250ms

// A ball that's turned less than this far above the net's top was turned by the net, not by hands.
const min_block_height = 0.15

// In meters per second, toward the net. A tight set gets there more slowly.
const min_attack_speed = 5.0

// Returns a flight's kind and its side. `previous` is the flight before it in the same rally.
pub fn name(
  start: Contact,
  end: Contact,
  crossing: NetCrossing?,
  role: Role,
  previous: Summary?,
  net_height: F64,
) -> (FlightKind, Side?) {
  side = side_of(start.position)
  if role == :serve { return (:serve, side) }
  if role == :toss { return (:toss, side) }

  if starts_at_net(start, previous) {
    if start.position.z < net_height + min_block_height { return (:net, none) }
    if previous?.side is some(attackers) and (previous?.kind == :attack or start.kind == :unseen) {
      return (:block, attackers.opposite())
    }
  }

  if start.kind == :unseen { return (:unknown, none) }
  if start.position.z > net_height and (crossing is not none or is_driven_at_net(start, end)) {
    return (:attack, side)
  }

  if crossing is not none { return (:free_ball, side) }
  match previous?.kind {
    some(:pass) => (:set, side)
    some(:unknown) => (:unknown, side)
    else => (:pass, side)
  }
}

fn starts_at_net(start: Contact, previous: Summary?) -> Bool {
  from_net = start.position.x.abs()
  if start.kind == :touch { return from_net <= net_reach }

  from_net <= unseen_net_reach
    and previous is some(it)
    and start.time - it.end.time <= max_unseen_spike
}

fn is_driven_at_net(start: Contact, end: Contact) -> Bool {
  (from, to) = (start.position.x.abs(), end.position.x.abs())
  to <= net_reach and from - to >= min_attack_speed * (end.time - start.time).float_seconds()
}
