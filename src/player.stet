// A player's part in one game.
import ./giant { Giant }
import ./stance { Stance }

pub data Player { giant: Giant, stance: Stance = Stance(), score: Int = 0, has_left: Bool = false }
