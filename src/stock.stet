// What is still on the truck as a search lays hoses and pumps, and takes them up again.

import ./digits { left_worth, next_place, place }
import ./gear { Gear }
import ./tally {
  after_hose, after_pump, counts, hose_place, hoses_laid, key_count, pump_place, pumps_laid,
  pumps_left,
}

// The gear has so many kinds that its combinations can't even be numbered.
pub data TooManyKinds {}

pub data Pile { count: Int, left: Int, place_value: Int }

// Hoses and pumps are known by their positions in the gear's lists.
pub type Item = pump(Size) | hose(Size)

pub type Stock {
  pub readonly hoses: List<Pile>,
  pub readonly pumps: List<Pile>,
  // A number for the gear that has been laid, whatever its order, with a digit for each pile.
  pub readonly key: Int = 0,
}

// The piles are this gear's, less what the key says has been laid.
pub spec fn Stock.is_of(self, gear: Gear) -> Bool {
  0 <= @key < key_count(gear)
    and @pumps.size == gear.pumps.size
    and @hoses.size == gear.hoses.size
    and (every i, pile in @pumps {
      pile.place_value == pump_place(gear, i)
        and pile.left == gear.pumps[i].count - pumps_laid(gear, @key, i)
    })
    and every i, pile in @hoses {
      pile.place_value == hose_place(gear, i)
        and pile.left == gear.hoses[i].count - hoses_laid(gear, @key, i)
    }
}

pub fn Stock.new(gear: Gear) -> Stock {
  claim if succeeds { result.is_of(gear) and result.key == 0 }
  claim if fails { key_count(gear) > Int.max_value() }

  var place_value = 1, pumps = List<Pile>(), hoses = List<Pile>()
  for i, pump in gear.pumps {
    invariant place_value == pump_place(gear, i) and pumps.size == i

    proof next_place(counts(gear), i)
    pumps.push(new_pile(pump.count, edit place_value))
  }

  for i, hose in gear.hoses {
    invariant place_value == hose_place(gear, i) and hoses.size == i

    proof next_place(counts(gear), gear.pumps.size + i)
    hoses.push(new_pile(hose.count, edit place_value))
  }

  Stock { hoses, pumps }
}

fn new_pile(count: Int, edit place_value: Int) -> Pile {
  pile = Pile { count, left: count, place_value }
  place_value = place_value.checked_mul(count + 1) else fail TooManyKinds {}
  pile
}

pub fn Stock.is_empty(self) -> Bool {
  @hoses.all(pile => pile.left == 0) and @pumps.all(pile => pile.left == 0)
}

pub fn Stock.pumps_left(self) -> Int {
  claim every gear: Gear {
    if @is_of(gear) { result == pumps_left(gear, @key) }
  }

  var total = 0
  for index, pile in @pumps {
    invariant every gear: Gear {
      if @is_of(gear) {
        total == left_worth(counts(gear), @key, 0, gear.pumps.map(_ => 1)[..index])
      }
    }

    total += pile.left
  }

  total
}

// Goes back to how it was when it had this key.
pub fn Stock.restore(edit self, key: Int) {
  @key = key
  for edit pile in @hoses { pile.left = pile.left_at(key) }
  for edit pile in @pumps { pile.left = pile.left_at(key) }
}

fn Pile.left_at(self, key: Int) -> Int { @count - key / @place_value % (@count + 1) }

// A count of -1 puts one back.
pub fn Stock.lay_hose(edit self, hose: Size, count: Int = 1) {
  @hoses[hose].left -= count
  @key += @hoses[hose].place_value * count
}

pub fn Stock.lay_pump(edit self, pump: Size, count: Int = 1) {
  @pumps[pump].left -= count
  @key += @pumps[pump].place_value * count
}

pub fn Stock.lay(edit self, item: Item, count: Int = 1) {
  match item {
    :pump(index) => @lay_pump(index, count)
    :hose(index) => @lay_hose(index, count)
  }
}

pub fn Stock.pile(self, item: Item) -> Pile {
  match item {
    :pump(index) => @pumps[index]
    :hose(index) => @hoses[index]
  }
}

// A set of keys, with one bit for each, since a search may meet millions that are close together.
pub type KeySet { words: Map<Int, u64> = Map() }

pub fn KeySet.new() -> KeySet {
  claim every key: Int { not result.has(key) }

  KeySet {}
}

pub fn KeySet.has(self, key: Int) -> Bool {
  @words.get(key >> 6) is some(word) and (word & (u64(1) << (key & 63))) != 0
}

pub fn KeySet.add(edit self, key: Int) {
  claim every other: Int { @has(other) == (other == key or (old self).has(other)) }

  @words.get_or_insert(key >> 6, 0) |= u64(1) << (key & 63)
}
