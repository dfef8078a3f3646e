// The picture's colors that have a sample in one of the panel's keys.
import ../rules/hikers { Kind }
import ../rules/score { Fate }

pub const track_color: Literal = "#c98f3c"
pub const gully_color: Literal = "#2e1a10"
pub const gully_bank_color: Literal = "#6b3f1f"
pub const bend_color: Literal = "#ff4df0"

pub table color_of(fate: Fate) -> Literal {
  :in_use     => "#fff0c8"
  :bypassed   => "#6f7f5c"
  :buried     => "#d63a2a"
  :washed_out => "#35a7e8"
}

pub table shirt_of(kind: Kind) -> Literal {
  :runner     => "#ff4f8b"
  :day_hiker  => "#ffd93b"
  :backpacker => "#4fd0e8"
  :stroller   => "#c9a4ff"
}
