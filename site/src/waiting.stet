// What waiting is worth, worked backward from the deadline.
//
// Once the last day is over, she has only her fallback. A day earlier, she has that and the chance
// of one more offer, which she'll take only if it beats waiting. And so on, back to today.
import ./forecast { Chance, certain }
import ./money { Amount, Usd }

// A quiet day adds less than a cent, so the sums are done in specks, and rounded at the end.
const specks_per_cent = 1000
type Specks = Int where it >= 0

// What she can expect to clear if she passes on a day's offer, for each day from today to the
// deadline. `takes` has what each likely offer would leave her, and `chances` begins tomorrow.
pub fn worth_by_day(takes: [Usd], chances: [Chance], fallback: Amount) -> List<Usd> {
  claim result.size == chances.size + 1
  claim result[chances.size] == fallback

  // Having more time is never worse, and waiting never promises more than an offer could bring.
  claim every day in 1..result.size { result[day - 1] >= result[day] }
  claim every worth in result { fallback <= worth <= best_of(takes, fallback) }

  var specks: Specks = fallback.units * specks_per_cent
  var worths: List<Usd> = [fallback]
  for chance in reverse chances {
    specks = a_day_earlier(specks, takes, chance)
    worths.insert(0, to_nearest_cent(specks))
  }

  worths
}

pub spec fn best_of(takes: [Usd], fallback: Usd) -> Usd { max(fallback, takes.max() else fallback) }

fn a_day_earlier(later: Specks, takes: [Usd], chance: Chance) -> Specks {
  claim later <= result <= max(later, best_of(takes, 0).units * specks_per_cent)

  if takes.is_empty() { return later }
  gains = takes.sum(kept => max(0, kept.units * specks_per_cent - later))
  later + gains / takes.size * chance / certain
}

fn to_nearest_cent(specks: Specks) -> Usd {
  Usd.units((specks + specks_per_cent / 2) / specks_per_cent)
}
