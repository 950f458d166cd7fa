// What's going on at a reef.
import ./deal { Seat }
import ./game { Game }
import ./season { Season }

// The break between two games of a season. It keeps the last game's ending as it was told, since
// working that out takes a search of every pairing.
pub data SlackWater { season: Season, ending: Text, ready: List<Seat> = [] }

// A game that was begun by `start` has no season. A break counts as a turn.
pub type Stage = gathering | playing(game: Game, season: Season?) | slack_water(SlackWater)

// Whether this seat has yet to choose.
pub fn Stage.is_waiting_for(self, seat: Seat) -> Bool {
  match self {
    :gathering => false
    :playing(played, _) => played.is_waiting_for(seat)
    :slack_water(slack) => not slack.ready.has(seat)
  }
}
