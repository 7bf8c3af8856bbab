// How things glide to where they're going, in the party and in its picture.
import shading { exp }

// The share of a gap that closes in this time. A higher rate closes it sooner.
pub fn ease(seconds: F32, rate: F32) -> F32 { 1 - exp(-seconds * rate) }
