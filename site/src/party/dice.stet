// The party's luck. The same seed always gives the same evening.
import math { tau }
import random
import shading { Vec2, direction, mix }

pub type Dice { rng: random.Rng }

pub fn Dice.new(seed: Int) -> Dice { Dice { rng: random.new(seed) } }

pub fn Dice.between(edit self, low: F32, high: F32) -> F32 { mix(low, high, F32(@rng.float())) }

pub fn Dice.chance(edit self, probability: F32) -> Bool { @between(0, 1) < probability }

pub fn Dice.below(edit self, count: Int) -> Int { @rng.below(count) }

pub fn Dice.heading(edit self) -> Vec2 { direction(@between(0, tau)) }
