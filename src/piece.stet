// A piece as it's saved.
import ../share/rhythm { Bars }
import ../share/score { Score }

pub type Title = Text
  where not it.is_blank() and it.char_count() <= 80, "Enter a title of up to 80 characters."

// A piece is shelved and never deleted, since that would take away the other players' parts.
pub data Piece { title: Title, bars: Bars, score: Score = Score {}, is_shelved: Bool = false }
