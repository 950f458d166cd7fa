// Lays out what players read at a reef. `names` has a name for each seat. Only `ending` is given
// the game itself. The rest know just what's in one player's View, or what the whole reef can see.
import ./command { Name }
import ./deal { Seat, min_players }
import ./game { Choice, Foul, Game, Step, Turn }
import ./harmony
import ./links { Links }
import ./seahorse { Look }
import ./season { Season }
import ./stage { SlackWater }
import ./verdict
import ./view { Glow, Other, View, Wish }

// `look` has an answer for each stage. `ending` is that of the reef's last game.
pub fn gathering_look(ending: Text?, reef: Name, names: [Name]) -> Text {
  if ending is some(told) { "{told}\n{gathering(reef, names)}" } else { gathering(reef, names) }
}

pub fn game_look(
  seen: View,
  in_season: Season?,
  names: [Name],
  seconds: Int,
  awaited: [Name],
) -> Text {
  var lines: List<Text> = [turn_briefing(seen, names, seconds)]
  if in_season is some(season) and season.results.size > 0 { lines.push(standings(season, names)) }
  lines.append(recap(seen, names))
  lines.push(waiting_for(awaited))
  lines.join("\n")
}

pub fn break_look(slack: SlackWater, names: [Name], seconds: Int, awaited: [Name]) -> Text {
  briefing = break_briefing(slack.season, seconds)
  "\n{slack.ending}\n{standings(slack.season, names)}\n{briefing}\n{waiting_for(awaited)}"
}

// Who has gathered, and how to begin. `hint` is the command that it suggests.
pub fn gathering(reef: Name, names: [Name], hint: Str = "start") -> Text {
  next = if names.size < min_players {
    "Wait for {min_players}, or let wild seahorses fill in. Type: {hint} {min_players}"
  } else {
    "Anyone may begin. Type: {hint}"
  }

  "Gathered at {reef}: {names.join(", ")}.\n{next}"
}

// What a player is told as a morning or a wave begins.
pub fn turn_briefing(seen: View, names: [Name], seconds: Int) -> Text {
  "\n{heading(seen.turn)}  ({time_left(seconds)})\n{ranking_table(seen, names)}\n{prompt(seen, names)}"
}

pub fn break_briefing(season: Season, seconds: Int) -> Text {
  "\n~~~ Slack water ~~~  ({time_left(seconds)})\n{next_game(season)} is next. Type: ready"
}

pub fn waiting_for(awaited: [Name]) -> Text {
  if awaited.is_empty() { "Waiting for no one." } else { "Waiting for {awaited.join(", ")}." }
}

fn heading(turn: Turn) -> Text {
  match turn {
    :morning(morning) => "~~~ Morning {morning} of {game.dance_mornings + 1} ~~~"
    :wave(wave) => "~~~ The last morning, wave {wave} of {game.waves} ~~~"
    :over => "~~~ The tide turns ~~~"
  }
}

fn time_left(seconds: Int) -> Text { "{seconds.with_noun("second", "seconds")} left" }

pub fn hurry_call(sender: Name, seconds: Int, awaited: [Name]) -> Text {
  "{sender} says hurry! {time_left(seconds)} for {awaited.join(", ")}."
}

// What the player knows of each seahorse, as a table in the order of their ranking.
fn ranking_table(seen: View, names: [Name]) -> Text {
  var rows: List<List<Text>> = [["", "seahorse", "looks", "is known to want", "toward you"]]
  for place, other in seen.others {
    rows.push([
      ordinal(place),
      names[other.seat],
      look_text(other.look),
      if other.wishes.is_empty() { "?" } else { wishes_text(other.wishes) },
      toward_viewer(seen, other, names),
    ])
  }

  you = "You are {names[seen.seat]}: {look_text(seen.look)}. You want {wishes_text(seen.wishes)}."
  "{you}\nYour secret ranking:\n{columns(rows)}"
}

fn toward_viewer(seen: View, other: Other, names: [Name]) -> Text {
  var signs = List<Text>()
  if other.glow is some(glow) { signs.push(glow.name) }
  if other.partner == seen.seat {
    signs.push("linked to you")
  } else {
    if other.reaches_for_viewer > 0 { signs.push("has reached for you") }
    if other.partner is some(partner) { signs.push("linked to {names[partner]}") }
  }

  if signs.is_empty() { "?" } else { signs.join(", ") }
}

// What the player can do in this turn.
fn prompt(seen: View, names: [Name]) -> Text {
  if seen.partner is some(partner) { return "You hold {names[partner]}'s tail. Watch the others." }
  if seen.turn is :wave(_) { return "Reach for a tail. Type: link NAME, or rest" }

  "Invite up to {game.max_guests(names.size)}. Type: invite NAME... to DANCE, or rest\n"
    + "A flash shows the color that you want, a sway the rhythm, and a circle the perch."
}

// A line for every dance so far, and one for what the player has chosen in this turn.
fn recap(seen: View, names: [Name]) -> List<Text> {
  var lines = List<Text>()
  for morning in 1..=game.dance_mornings {
    for line in dance_lines(seen.steps_on(morning), names) {
      lines.push("Morning {morning}: {line}")
    }
  }

  if seen.choice is some(choice) { lines.push("You have chosen: {choice_text(choice, names)}") }
  lines
}

// The choice as it would be typed.
fn choice_text(choice: Choice, names: [Name]) -> Text {
  match choice {
    :invite(guests, dance) => "invite {guests.map(guest => names[guest]).join(" ")} to {dance.name}"
    :reach(other) => "link {names[other]}"
    :rest => "rest"
  }
}

// What the player saw happen in the turn that led from `before` to `after`.
pub fn news(before: View, after: View, names: [Name]) -> Text {
  lines = if before.turn is :morning(morning) {
    dance_news(after, morning, names)
  } else {
    link_news(before, after, names)
  }

  lines.join("\n")
}

fn dance_news(seen: View, morning: Int, names: [Name]) -> List<Text> {
  steps = seen.steps_on(morning)
  if steps.is_empty() { return ["No invitation is returned, and nobody dances."] }

  var lines = dance_lines(steps, names)
  for step in steps {
    if step.partner != seen.seat { continue }
    glow = seen.other(step.dancer).glow else panic("a partner's glow is felt")
    lines.push("Only you notice that {names[step.dancer]} {glow_text(glow)}.")
  }

  lines
}

// `steps` are those of one morning.
fn dance_lines(steps: [Step], names: [Name]) -> List<Text> {
  var lines = List<Text>()
  for step in steps {
    if step.dancer > step.partner { continue }
    answer = steps.first_where(other => other.dancer == step.partner) else panic("it takes two")
    lines.push(
      "{names[step.dancer]} ({step.dance.name}) dances with "
        + "{names[step.partner]} ({answer.dance.name})."
    )
  }

  lines
}

table glow_text(glow: Glow) -> Str {
  :bright => "glows bright: you're its 1st or 2nd choice"
  :warm   => "feels warm: you're its 3rd or 4th choice"
  :pale   => "stays pale: you're its 5th choice or lower"
}

fn link_news(before: View, after: View, names: [Name]) -> List<Text> {
  var lines = List<Text>()
  for seat, name in names {
    partner = after.partner_of(seat) else continue
    if seat > partner or before.partner_of(seat) is not none { continue }
    lines.push(
      if after.adrift.has(seat) {
        "The current sweeps {name} and {names[partner]} together."
      } else {
        "{name} and {names[partner]} link tails."
      }
    )
  }

  if lines.is_empty() { lines.push("No tails meet.") }
  for other in after.others {
    is_new = other.reaches_for_viewer > before.other(other.seat).reaches_for_viewer
    if is_new and other.seat != after.partner {
      lines.push("You feel {names[other.seat]} reach for your tail.")
    }
  }

  lines
}

// The break-ups, the scores and everyone's secrets.
pub fn ending(played: Game, names: [Name]) -> Text {
  proved require played.turn is :over

  rankings = played.deal.rankings
  var lines: List<Text> = [heading(:over)]
  for a in 0..names.size {
    for b in a + 1..names.size {
      if verdict.are_drawn_together(rankings, played.links, a, b) {
        lines.push("{names[a]} and {names[b]} would both rather be together.")
      }
    }
  }

  outcomes = verdict.all_outcomes(rankings, played.links)
  lines.push(score_table(played, outcomes, names))
  if outcomes.has(:broken) {
    found = harmony.find(rankings) else panic("every deal has a harmony")
    lines.push("These pairs would all have lasted: {pairs_text(found, names)}.")
  } else {
    lines.push("Every pair lasts. The reef is in harmony!")
  }

  best = outcomes.map(outcome => outcome.points()).max() else panic("there are players")
  winners = seats(names).filter(seat => outcomes[seat].points() == best).map(seat => names[seat])
  lines.push(if best == 0 { "Nobody wins." } else { "Top score: {winners.join(", ")}." })
  lines.join("\n")
}

fn score_table(played: Game, outcomes: [verdict.Outcome], names: [Name]) -> Text {
  var rows: List<List<Text>> = [["seahorse", "points", "pair", "ranking"]]
  for seat in seats(names).sorted_by(seat => -outcomes[seat].points()) {
    pair: Text = match (outcomes[seat], played.links.partners[seat]) {
      (:lasting(_), some(partner)) => "stays with {names[partner]}"
      (_, some(partner)) => "parts from {names[partner]}"
      (_, none) => "alone"
    }

    ranking = played.deal.rankings[seat].map(other => names[other]).join(" ")
    rows.push([names[seat], "{outcomes[seat].points()}", pair, ranking])
  }

  columns(rows)
}

fn pairs_text(linked: Links, names: [Name]) -> Text {
  var pairs = List<Text>()
  for seat, partner in linked.partners {
    if partner is some(other) and seat < other { pairs.push("{names[seat]} and {names[other]}") }
  }

  pairs.join(", ")
}

pub fn game_heading(season: Season) -> Text { "~~~ {next_game(season)} ~~~" }

fn next_game(season: Season) -> Text { "Game {season.results.size + 1} of {season.games}" }

// A season's totals so far, with the leader first.
pub fn standings(season: Season, names: [Name]) -> Text {
  entries = season.standings().map(entry => "{names[entry.seat]} {entry.total}")
  "After game {season.results.size} of {season.games}: {entries.join(", ")}."
}

pub fn crowning(season: Season, names: [Name]) -> Text {
  champions = season.champions().map(seat => names[seat])
  if champions.is_empty() { "Nobody wins the season." } else { "Champion: {champions.join(", ")}." }
}

pub fn foul_text(foul: Foul, seen: View, names: [Name]) -> Text {
  match foul {
    :not_now => "That's for another morning. {prompt(seen, names)}"
    :no_such_seat => "Nobody here has that name."
    :own_seat => "You can't choose yourself."
    :too_many_guests => "You can invite only {game.max_guests(names.size)} in a morning."
    :already_linked => "You're linked, and a link is for good."
    :taken => "That seahorse is already linked."
  }
}

fn seats(names: [Name]) -> List<Seat> { List.filled_by(names.size, seat => seat) }

fn look_text(look: Look) -> Text { "{look.color.name} {look.rhythm.name} {look.perch.name}" }

fn wishes_text(wishes: [Wish]) -> Text {
  wishes.map(wish => "{wish.wanted} {ordinal(wish.priority)}").join(", ")
}

fn ordinal(place: Size) -> Text {
  match place {
    0 => "1st"
    1 => "2nd"
    2 => "3rd"
    else => "{place + 1}th"
  }
}

fn columns(rows: [List<Text>]) -> Text {
  var lines = List.filled(rows.size, Text())
  for column in 0..rows[0].size {
    width = rows.map(row => row[column].size).max() else panic("there's a heading")
    for at, row in rows { lines[at].add("  {row[column].pad_end(width)}") }
  }

  lines.map(line => line.trim_end()).join("\n")
}
