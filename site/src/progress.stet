// The most stars earned on each evening.
import json { Json }

import ./evenings { Evening }

// The keys are the evenings' names.
pub data Progress { best: Map<Text, Int> = Map() }
pub Progress is Json

pub fn Progress.stars(self, evening: Evening) -> Int {
  // Whatever is saved, this is a score that a round can earn, and a sound one is read as it is.
  claim 0 <= result <= 3
  claim every earned in 1..=3 { (result == earned) == (@best.get(evening.name) == earned) }

  saved = @best.get(evening.name) else 0
  if 0 <= saved <= 3 { saved } else { 0 }
}

pub fn Progress.record(edit self, evening: Evening, stars: Int) {
  require 0 <= stars <= 3
  claim @stars(evening) == max(old @stars(evening), stars)

  // An evening that wasn't played neither gains nor loses a star.
  claim every other: Evening { other == evening or @stars(other) == (old self).stars(other) }

  if stars > @stars(evening) { @best[evening.name] = stars }
}

pub fn Progress.first_unmended(self) -> Evening {
  claim @stars(result) == 0 or result == :dawn
  claim every earlier: Evening {
    if Int(earlier) < Int(result) { @stars(earlier) != 0 }
  }

  Evening.all.first_where(evening => @stars(evening) == 0) else :dawn
}
