// Everything that she's selling.
import json { Json }
import time { Date }
import ./answers { Answers, Change }
import ./money { Usd }

pub data Item { key id: Int, answers: Answers }

// There's always an item to show, and no two share an id.
pub type Closet { pub readonly items: List<Item>, next_id: Int }
  claim not @items.is_empty()
  claim every item in @items { item.id < @next_id }
  // allow(slow-guard): She adds each item by hand, so there are never many.
  claim every later in 0..@items.size {
    every earlier in 0..later { @items[earlier].id != @items[later].id }
  }

pub Closet is Json

pub fn Closet.new(first: Answers) -> Closet {
  Closet { items: [Item { id: 0, answers: first }], next_id: 1 }
}

pub fn Closet.place_of(self, id: Int) -> Size? {
  claim every place, item in @items { (item.id == id) == (result == some(place)) }

  @items.find_where(item => item.id == id)
}

// The item that she chose, or the first if that one has gone.
pub fn Closet.item_to_show(self, chosen_id: Int) -> Item {
  claim every item in @items {
    if item.id == chosen_id { result == item }
  }

  claim result.id == chosen_id or result == @items[0]

  @items[@place_of(chosen_id) else 0]
}

// How many of her items have sold, and what she kept from them in all.
pub data Takings { count: Size, kept: Usd }

pub fn Closet.takings(self) -> Takings {
  claim result.count == @items.count(item => item.answers.sale is not none)
  claim result.kept.units == @items.sum(item => kept_by_its_receipt(item))

  Takings {
    count: @items.count(item => item.answers.sale is not none),
    kept: Usd.units(@items.sum(item => cents_kept(item))),
  }
}

fn cents_kept(item: Item) -> Int {
  sale = item.answers.sale else return 0
  sale.costs.proceeds(sale.price).units
}

// The cents that a sold item's receipt says she kept.
pub spec fn kept_by_its_receipt(item: Item) -> Int {
  sale = item.answers.sale else return 0
  sale.receipt().kept().units
}

// Hangs an item at that place, or at the end if there are fewer items now. It returns the new id.
pub fn Closet.hang(edit self, answers: Answers, place: Size) -> Int {
  spec at = min(place, old @items.size)
  claim @items == old @items[..at] + [Item { id: result, answers }] + old @items[at..]

  // No id is given out twice, so a tab that's out of date can't take one item for another.
  claim old @next_id <= result < @next_id

  @items.insert(min(place, @items.size), Item { id: @next_id, answers })
  @next_id += 1
  @next_id - 1
}

// It returns whether anything changed. The item may have gone, as when another tab removed it.
pub fn Closet.update(edit self, id: Int, change: Change, today: Date) -> Bool {
  claim result == (@items != old @items)
  claim @items.size == old @items.size and @next_id == old @next_id
  claim every place, item in old @items {
    @items[place]
      == if item.id == id {
        Item { id, answers: item.answers.changed(change, today) }
      } else {
        item
      }
  }

  place = @place_of(id) else return false
  changed = @items[place].answers.changed(change, today)
  if changed == @items[place].answers { return false }
  @items[place].answers = changed
  true
}

// What Undo needs to reverse a removal. `stand_in` is the blank item, if one was hung.
pub data Removal { item: Item, place: Size, stand_in: Item? }

// A blank item takes the place of the only one.
pub fn Closet.remove(edit self, id: Int, today: Date) -> Removal? {
  claim result?.item == old @items.first_where(item => item.id == id)
  claim every item in old @items { item.id == id or @items.has(item) }
  claim every item in @items { item.id != id }
  claim @next_id >= old @next_id
  claim if result?.stand_in is some(blank) { blank.answers == Answers { counted_on: today } }

  // The others keep their answers and their order.
  spec others = old @items.filter(item => item.id != id)
  claim if others.is_empty() {
    @items.size == 1 and @items[0].answers == Answers { counted_on: today }
  } else {
    @items == others
  }

  place = try @place_of(id)
  var stand_in: Item? = none
  if @items.size == 1 {
    _ = @hang(Answers { counted_on: today }, 1)
    stand_in = @items[1]
  }

  Removal { item: @items.remove(place), place, stand_in }
}

// It returns the item's new id.
pub fn Closet.put_back(edit self, removal: Removal) -> Int {
  claim @items.has(Item { id: result, answers: removal.item.answers })
  claim old @next_id <= result < @next_id

  // Whatever she has done meanwhile stays, so the stand-in goes only if it's still blank.
  claim every item in old @items { @items.has(item) or removal.stand_in == some(item) }

  id = @hang(removal.item.answers, removal.place)
  if @items.find_where(item => item.id != id and removal.stand_in == some(item)) is some(place) {
    _ = @items.remove(place)
  }

  id
}

// Undo leaves the same answers in the same order as before the removal, and no others.
pub proof fn undo_reverses_a_removal(before: Closet, id: Int, today: Date) {
  claim if undone(before, id, today) returns after {
    after.items.map(item => item.answers) == before.items.map(item => item.answers)
  }
}

fn undone(take closet: Closet, id: Int, today: Date) -> Closet {
  if closet.remove(id, today) is some(removal) { _ = closet.put_back(removal) }
  closet
}
