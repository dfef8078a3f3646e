// Plain slopes for tests, on which an answer can be worked out by hand.
import ./ground { Cover, Ground, Patch }

// It rises a meter in each row.
pub fn even_slope(cover: Cover) -> Ground { Ground(spot => Patch { cover, level: spot.row * 100 }) }
