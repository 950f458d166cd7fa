// The terms that a reef's claims are written in. The program never runs these, and they're kept
// apart from the code that they describe, so that one slip can't change both.
part of reef

spec fn carries_on(was: Game, now: Game) -> Bool {
  now.deal == was.deal
    and turns_left(now.turn) <= turns_left(was.turn)
    and keeps_links(was.links, now.links)
    and was.steps.is_prefix_of(now.steps)
}

// The ending of the game that had this deal has been told. In a season, so have standings that add
// just that game. A break then begins from those standings, unless it was the last game. A reef
// that gathers again keeps that ending.
spec fn has_ended(dealt: Deal, in_season: Season?, after: Stage) -> Bool {
  any story.ending(ended, _) returned told {
    ended.turn is :over
      and ended.deal == dealt
      and if in_season is some(season) {
        any story.standings(counted, _) returned _ {
          adds_game(season, ended, counted)
            and if after is :slack_water(slack) {
              slack.season == counted
            } else {
              after is :gathering(some(kept))
                and kept.starts_with(told)
                and counted.results.size == counted.games
                and story.crowning(counted) called
            }
        }
      } else {
        after == :gathering(told)
      }
  }
}

// This break has just begun, after one more game of the season.
spec fn follows_game(before: Stage, slack: SlackWater) -> Bool {
  before is :playing(_, some(season))
    and slack.season.games == season.games
    and slack.season.results.size == season.results.size + 1
    and slack.ready.is_empty()
}

// Unless the turn has ended, the game or the break is just as it was, with everyone's choices.
spec fn keeps_choices(before: Stage, after: Stage) -> Bool {
  not is_same_turn(before, after) or after == before
}

spec fn keeps_seats(before: [Member], after: [Member], may_go_wild: Bool) -> Bool {
  after.size == before.size and every seat, was in before {
    after[seat].name == was.name
      and (after[seat].key == was.key or (may_go_wild and after[seat].key is none))
  }
}

// What becomes of `members` as a game or a season goes from one stage to another.
spec fn seated_after(before: Stage, after: Stage, members: [Member]) -> [Member] {
  if ends_break(before, after) { members.map(member => after_break(member)) } else { members }
}

spec fn after_break(member: Member) -> Member {
  if member.presence is :away(:quit) {
    Member { name: member.name, presence: :wild }
  } else {
    member
  }
}

spec fn only_here(members: [Member]) -> [Member] {
  members.filter(member => member.presence is :here(_))
}

spec fn Reef.with_presence(self, seat: Seat, presence: Presence) -> [Member] {
  require seat < @members.size

  @members.with_item_at(seat, Member { ..@members[seat], presence })
}

spec fn Reef.is_held_by(self, seat: Seat, holder: Presence) -> Bool {
  seat < @members.size and @members[seat].presence == holder
}

pub spec fn Reef.is_key_to(self, seat: Seat, key: Str) -> Bool {
  seat < @members.size and @members[seat].key is some(own) and own == key
}

spec fn Reef.has_someone_here(self) -> Bool {
  any member in @members { member.presence is :here(_) }
}

spec fn Reef.is_waiting_for_someone(self) -> Bool {
  any seat, member in @members { member.presence is :here(_) and @stage.is_waiting_for(seat) }
}

spec fn Reef.count_done(self) -> Int {
  range_list(0, @members.size)
    .count(seat => @members[seat].presence is :here(_) and not @stage.is_waiting_for(seat))
}

// Someone is here, but the turn is still open though none of them has anything to choose.
spec fn Reef.is_stalled(self) -> Bool {
  @stage is not :gathering(_) and @has_someone_here() and not @is_waiting_for_someone()
}

// `choice` is `move`, with each name replaced by the seat that has it.
spec fn Reef.is_meant_by(self, choice: Choice, move: Move) -> Bool {
  match (choice, move) {
    (:rest, :rest) => true
    (:reach(seat), :link(name)) => @is_named(seat, name)
    (:invite(seats, dance), :invite(guests, wanted)) => dance == wanted
      and seats.size == guests.size
      and every at, seat in seats { @is_named(seat, guests[at]) }
    else => false
  }
}

spec fn Reef.is_named(self, seat: Seat, name: Name) -> Bool {
  seat < @members.size and @members[seat].name == name
}

spec fn all_say(letters: [Letter], text: Str) -> Bool {
  every letter in letters { letter.text == text }
}

spec fn reach_all_here(letters: [Letter], members: [Member]) -> Bool {
  every member in members {
    if member.presence is :here(client) {
      any letter in letters { letter.to == client }
    }
  }
}

// Less than a millisecond doesn't count.
spec fn is_rounded_up(left: Duration, seconds: Int) -> Bool {
  if left < 1ms { seconds == 0 } else { 1000 * (seconds - 1) < left.ms() <= 1000 * seconds }
}
