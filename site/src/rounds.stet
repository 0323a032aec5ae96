// The offers and counters that have passed between her and one buyer.
import json { Json }
import ./listing { Price }
import ./money { Amount }

pub data Round { offer: Price, counter: Price } where offer < counter
pub Round is Json

// They're in the order that they were made, and she never goes back up.
pub type Rounds { pub readonly all: List<Round> }
  // allow(slow-guard): She records each round by hand, so there are never many.
  claim every later in 1..@all.size { @all[later].counter <= @all[later - 1].counter }

pub Rounds is Json

pub fn Rounds.new() -> Rounds { Rounds { all: [] } }

pub fn Rounds.asking_price(self, listed: Price) -> Price {
  claim result == if @all.is_empty() { listed } else { min(listed, @all[@all.size - 1].counter) }

  last = @all.last() else return listed
  min(last.counter, listed)
}

pub fn Rounds.best_offer(self) -> Price? {
  claim (result is none) == @all.is_empty()
  claim if result is some(best) {
    (any round in @all { round.offer == best }) and every round in @all { round.offer <= best }
  }

  @all.map(round => round.offer).max()
}

pub type Refusal = not_above_the_offer | above_her_asking_price

// Why she can't counter at that price, if she can't.
pub fn Rounds.refusal(self, offer: Price, counter: Amount, listed: Price) -> Refusal? {
  if counter <= offer { return :not_above_the_offer }
  if counter > @asking_price(listed) { return :above_her_asking_price }
  none
}

// It returns false if the counter is refused.
pub fn Rounds.record(edit self, offer: Price, counter: Amount, listed: Price) -> Bool {
  claim result
    == (offer < counter <= listed and if old @all.last() is some(last) { counter <= last.counter })
  claim @all == if result { old @all + [Round { offer, counter }] } else { old @all }

  if @refusal(offer, counter, listed) is not none { return false }
  @all.push(Round { offer, counter })
  true
}

pub fn Rounds.take_back(edit self) -> Round? {
  claim result == old @all.last()
  claim if result is some(last) { old @all == @all + [last] } else { @all.is_empty() }

  @all.pop()
}
