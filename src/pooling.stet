// Reads faint writing from the mean of each pixel's neighborhood, which has less noise.
import ./weighting { Problem, Weighting }
import ./window { Radius }

// Of this second `weighting`, only old ink's score and its margin are used.
pub data Pooling { radius: Radius, weighting: Weighting }

// The second learning was refused.
pub data Refused { radius: Radius, problem: Problem }

pub fn Refused.message(self) -> Text {
  "with --pool {@radius}, {@problem.message("can be pooled")}"
}
