// What's going on at a reef.
import ./deal { Seat }
import ./game { Game }

pub type Stage = gathering | playing(Game)

// Whether this seat has yet to choose.
pub fn Stage.is_waiting_for(self, seat: Seat) -> Bool {
  match self {
    :gathering => false
    :playing(played) => played.is_waiting_for(seat)
  }
}
