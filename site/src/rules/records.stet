// The best score in each house, and the stars that a score earns.
import json { Json }
import ./houses { House }

// Scores are kept under the house's name.
pub data Records { best: Map<Text, Int> = Map() }
pub Records is Json

pub fn Records.best_in(self, house: House) -> Int? { @best.get(house.name) }

// Returns true if this beats an earlier best.
pub fn Records.enter(edit self, house: House, score: Int) -> Bool {
  claim @best_in(house) == max(score, (old @best_in(house)) else score)
  claim every other: House { other == house or @best_in(other) == old @best_in(other) }

  earlier = @best_in(house) else score
  @best[house.name] = max(score, earlier)
  score > earlier
}

// Stars come at 30, 55 and 80 percent of all that the house's pins can give.
pub fn star_scores(house: House) -> List<Int> {
  total = house.plan().spots.sum(spot => max(spot.value, 0))
  [30, 55, 80].map(percent => total * percent / 100 / 5 * 5)
}

pub fn stars_for(house: House, score: Int) -> Int {
  star_scores(house).count(needed => score >= needed)
}
