// How well the rivals play.

pub type Strength = gentle | steady | sharp
