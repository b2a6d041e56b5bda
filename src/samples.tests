// What the tests of several modules share.
import random

// The fingerprints of job reports. Each report is the text on the right, and then a newline.
pub const boiler = "679fab4fba0898be"            // Job: boiler
pub const witnessed_boiler = "f9181d7e10d2e28f"  // Job: boiler, witnessed
pub const gate = "5f3999c5601d4d87"              // Job: gate
pub const tap = "96620dab5fed13cd"               // Job: tap

pub fn pick<T: Copy>(edit rng: random.Rng, choices: [T]) -> T { choices[rng.below(choices.size)] }
