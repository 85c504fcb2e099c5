// Decides everyone's part in the portrait: their seat and their standing, the scales that they're
// all drawn to, and whether the idlest crouch.
import ./growth { Scale }
import ./household { Household, Member, Standing }
import ./log { Period }
import ./posing { crouch_passes_for, max_body, max_segment }
import ./spine { Posture }

pub data Role { member: Member, standing: Standing }

// The roles are in order from left to right, and `segment` is the length of every segment.
pub data Cast { roles: List<Role>, scale: Scale, segment: F64, may_crouch: Bool }

pub fn Cast.posture(self, role: Role) -> Posture { spine.posture_of(role.standing, @may_crouch) }

// The keenest get the middle, and the others fall in on alternate sides.
fn seating(members: [Member]) -> List<Member> {
  claim is_permutation(result, members)

  ranked = members.sorted_by(member => -member.deeds.size)
  var seats = Deque<Member>()
  for place, member in ranked {
    invariant is_permutation(seats.items(), ranked[..place])

    if (members.size - place) % 2 == 1 { seats.push_back(member) } else { seats.push_front(member) }
  }

  seats.map(member => member)
}

pub spec fn chores(role: Role) -> Int { role.member.deeds.size }

spec fn is_excused(role: Role, period: Period) -> Bool {
  role.member.seconds_away > period.end - period.start - role.member.seconds_away
}

// The winners are just those who did the most, unless that's nothing.
pub spec fn has_right_winners(roles: [Role]) -> Bool {
  opaque
  every role in roles {
    (role.standing == :winner)
      == (chores(role) > 0 and every other in roles { chores(other) <= chores(role) })
  }
}

// The idlest are just those who did the least of all who aren't excused, unless they won.
pub spec fn has_right_idlest(roles: [Role], period: Period) -> Bool {
  opaque
  every role in roles {
    (role.standing == :idlest)
      == (role.standing != :winner
        and not is_excused(role, period)
        and every other in roles { is_excused(other, period) or chores(other) >= chores(role) })
  }
}

fn judge(members: [Member], period: Period) -> List<Role> {
  claim result.map(role => role.member) == members
  claim has_right_winners(result)
  claim has_right_idlest(result, period)

  efforts = members.map(member => member.effort(period))
  members.map(member => Role {
    member,
    standing: household.standing(member.effort(period), efforts),
  })
}

fn Role.idleness(self) -> i128 { growth.idleness(@member.lapses) }

fn idleness_of_idlest(roles: [Role]) -> List<i128> {
  roles.filter_map(role => if role.standing is :idlest { role.idleness() } else { none })
}

// If anyone has a lapse, somebody has at least half a shrub's worth.
pub spec fn is_never_bare(roles: [Role], scale: Scale) -> Bool {
  opaque
  (every role in roles { growth.idleness(role.member.lapses) <= 0 })
    or any role in roles { 2 * growth.idleness(role.member.lapses) >= scale }
}

fn foliage_scale(roles: [Role], period: Period) -> Scale {
  claim is_never_bare(roles, result)

  everyone = roles.map(role => role.idleness())
  growth.choose_scale(period.end - period.start, everyone, idleness_of_idlest(roles))
}

pub fn most_chores(roles: [Role]) -> Size {
  roles.map(role => role.member.deeds.size).max() else panic("somebody is at home")
}

// Segments shrink so that the tallest insect fits.
fn segment_for(roles: [Role]) -> F64 {
  claim if every role in roles { chores(role) <= 1_000_000 } {
    posing.min_proved_segment <= result <= max_segment
  }

  min(max_segment, max_body / max(F64(most_chores(roles)), 1))
}

// The idlest crouch just when each of them has at least half a shrub, and a crouch is still taller
// than all who did less. Each did `count` chores, and a crouch passes for `seeming`.
pub spec fn should_crouch(count: Int, seeming: Int, roles: [Role], scale: Scale) -> Bool {
  opaque
  (every other in roles {
    other.standing != :idlest or 2 * growth.idleness(other.member.lapses) >= scale
  }) and every other in roles { chores(other) >= count or chores(other) < seeming }
}

// The idlest all did the same number of chores, so the first of them stands for the rest.
fn may_crouch(roles: [Role], period: Period, scale: Scale, segment: F64) -> Bool {
  proved require has_right_idlest(roles, period)

  claim every role in roles {
    if role.standing == :idlest {
      crouch_passes_for(chores(role), segment) returns _
        and result
          == should_crouch(chores(role), crouch_passes_for(chores(role), segment), roles, scale)
    }
  }

  idler = roles.first_where(role => role.standing is :idlest) else return false
  count = idler.member.deeds.size
  seeming = crouch_passes_for(count, segment)
  efforts = roles.map(role => role.member.effort(period))
  growth.gives_cover(scale, idleness_of_idlest(roles)) and spine.keeps_rank(count, seeming, efforts)
}

// How many upright segments a role passes for, in its posture.
pub fn Cast.passes_for(self, role: Role) -> Int {
  count = role.member.deeds.size
  if @posture(role) is :upright { count } else { crouch_passes_for(count, @segment) }
}

// Everyone passes for more chores than anyone who did fewer.
pub spec fn keeps_ranking(cast: Cast) -> Bool {
  opaque
  every role in cast.roles {
    cast.passes_for(role) returns _ and every other in cast.roles {
      chores(other) >= chores(role) or chores(other) < cast.passes_for(role)
    }
  }
}

pub fn Cast.new(family: Household) -> Cast {
  claim is_permutation(result.roles.map(role => role.member), family.members)
  claim keeps_ranking(result)

  roles = judge(seating(family.members), family.period)
  scale = foliage_scale(roles, family.period)
  segment = segment_for(roles)
  Cast { roles, scale, segment, may_crouch: may_crouch(roles, family.period, scale, segment) }
}
