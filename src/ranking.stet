// Checks the claims against the boats and the classes, and puts them in their ordinary order.
import time
import ./estate { Boat, Claim, Class, Order, Problem }

// One claim's hold on one boat. `boat` and `debt` are positions in the estate's boats and claims.
// Rank 1 is paid first, and liens of equal rank share.
pub data Lien { boat: Size, debt: Size, rank: Size }

// Returns a rank that's paid after every usual one, of which `lowest` is the last. The claims that
// are sent back like this keep their order among themselves.
pub fn sent_back(rank: Size, lowest: Size) -> Size { lowest + 1 + rank }

// Returns every lien, by boat and then by rank.
pub fn ranked_liens(classes: [Class], boats: [Boat], claims: [Claim]) -> List<Lien> {
  claim succeeds == can_be_ranked(classes, boats, claims)
  claim if succeeds {
    every lien in result { lien.boat < boats.size and lien.debt < claims.size }
  }

  claim if succeeds {
    are_distinct(boats.map(boat => boat.name)) and are_distinct(claims.map(debt => debt.id))
  }

  claim if succeeds {
    every lien in result {
      any name in claims[lien.debt].boats { name == boats[lien.boat].name }
    }
  }

  claim if succeeds {
    every at, debt in claims {
      every name in debt.boats { has_lien(result, boats, at, name) }
    }
  }

  claim if succeeds {
    every a in result {
      every b in result {
        (a.rank < b.rank) == outranks(classes, claims[a.debt], claims[b.debt])
      }
    }
  }

  claim if succeeds { has_no_repeats(result) }

  boat_positions = positions(boats.map(boat => boat.name), name => :repeated_boat(name))
  _ = positions(claims.map(debt => debt.id), id => :repeated_claim(id))
  ranks = ranks_of(classes, claims)

  var liens = List<Lien>()
  for at, debt in claims {
    invariant every lien in liens {
      lien.boat < boats.size
        and lien.debt < claims.size
        and any name in claims[lien.debt].boats { name == boats[lien.boat].name }
    }

    invariant every lien in liens { lien.rank == ranks[lien.debt] }
    invariant has_no_repeats(liens) and every lien in liens { lien.debt < at }

    invariant every done in 0..at { names_its_boats(boats, claims[done]) }

    var named = Set<Size>()
    for place, name in debt.boats {
      invariant every lien in liens {
        lien.boat < boats.size
          and lien.debt < claims.size
          and any each in claims[lien.debt].boats { each == boats[lien.boat].name }
      }

      invariant every lien in liens { lien.rank == ranks[lien.debt] }
      invariant has_no_repeats(liens)
      invariant every lien in liens { lien.debt < at or (lien.debt == at and named.has(lien.boat)) }
      invariant every done in 0..at {
        every each in claims[done].boats { has_lien(liens, boats, done, each) }
      }

      invariant every done in 0..place { has_lien(liens, boats, at, debt.boats[done]) }
      invariant every boat in named {
        boat < boats.size and any done in 0..place { debt.boats[done] == boats[boat].name }
      }

      invariant every done in 0..place {
        boat_positions.get(debt.boats[done]) is some(boat)
          and named.has(boat)
          and every before in 0..done { debt.boats[before] != debt.boats[done] }
      }

      boat = boat_positions.get(name) else fail Problem.unknown_boat(debt.id, name)
      if not named.add(boat) { fail Problem.boat_named_twice(debt.id, name) }
      liens.push(Lien { boat, debt: at, rank: ranks[at] })
    }
  }

  liens.sort_by(lien => (lien.boat, lien.rank))
  liens
}

pub spec fn can_be_ranked(classes: [Class], boats: [Boat], claims: [Claim]) -> Bool {
  are_distinct(classes.map(class => class.name))
    and are_distinct(boats.map(boat => boat.name))
    and are_distinct(claims.map(debt => debt.id))
    and every debt in claims { fits_a_class(classes, debt) and names_its_boats(boats, debt) }
}

// Whether the claim's class exists, and the claim has a date if that class ranks by date.
pub spec fn fits_a_class(classes: [Class], debt: Claim) -> Bool {
  any class in classes {
    class.name == debt.class and (class.order == :pro_rata or debt.date is not none)
  }
}

// Whether the claim names only boats of the fleet, and each just once.
pub spec fn names_its_boats(boats: [Boat], debt: Claim) -> Bool {
  every at, name in debt.boats {
    any boat in boats { boat.name == name } and every before in 0..at { debt.boats[before] != name }
  }
}

// Whether the ranking rules put `a` ahead of `b`: by its class, or by its date in the same class.
pub spec fn outranks(classes: [Class], a: Claim, b: Claim) -> Bool {
  any i, higher in classes {
    any j, lower in classes {
      higher.name == a.class
        and lower.name == b.class
        and (i < j or (i == j and is_sooner(higher.order, a, b)))
    }
  }
}

pub spec fn is_sooner(order: Order, a: Claim, b: Claim) -> Bool {
  first = a.date else return false
  second = b.date else return false
  match order {
    :pro_rata => false
    :oldest_first => first.is_before(second)
    :newest_first => second.is_before(first)
  }
}

pub spec fn has_lien(liens: [Lien], boats: [Boat], debt: Int, boat: Str) -> Bool {
  any lien in liens {
    lien.debt == debt and lien.boat < boats.size and boats[lien.boat].name == boat
  }
}

// Whether no claim has two liens on one boat.
pub spec fn has_no_repeats(liens: [Lien]) -> Bool {
  every a, first in liens {
    every b, second in liens {
      a == b or first.boat != second.boat or first.debt != second.debt
    }
  }
}

pub spec fn are_distinct(names: [Text]) -> Bool {
  every a, first in names {
    every b, second in names { a == b or first != second }
  }
}

// Returns each name's position, or fails with `repeated` of a name that appears twice.
pub fn positions(names: [Text], repeated: fn(Text) -> Problem) -> Map<Text, Size> {
  claim succeeds == are_distinct(names)
  claim if succeeds {
    every name in names { result.has(name) }
  }

  claim if succeeds {
    every name, at in result { at < names.size and names[at] == name }
  }

  var found = Map<Text, Size>()
  for at, name in names {
    invariant every seen, place in found { place < at and names[place] == seen }

    if found.has(name) { fail repeated(name) }
    found[name] = at
  }

  found
}

// Numbers the ranks from 1 across the whole fleet, and returns each claim's.
fn ranks_of(classes: [Class], claims: [Claim]) -> List<Size> {
  claim succeeds
    == (are_distinct(classes.map(class => class.name))
      and every debt in claims { fits_a_class(classes, debt) })
  claim if succeeds {
    result.size == claims.size and every a, first in claims {
      every b, second in claims { (result[a] < result[b]) == outranks(classes, first, second) }
    }
  }

  class_positions = positions(classes.map(class => class.name), name => :repeated_class(name))
  places = claims.map(debt => {
    at = class_positions.get(debt.class) else fail Problem.unknown_class(debt.id, debt.class)
    (at, place_in_class(classes[at], debt))
  })

  numbered(places)
}

// Numbers the places from 1 in their order, and gives equal ones the same number.
fn numbered(places: [(Size, Int)]) -> List<Size> {
  claim result.size == places.size and every a, first in places {
    every b, second in places { (result[a] < result[b]) == (first < second) }
  }

  var ladder = places.sorted()
  ladder.dedup()
  places.map(place => ladder.partition_point(step => step <= place))
}

// Returns a number that's lower for a claim that its class pays sooner.
fn place_in_class(class: Class, debt: Claim) -> Int {
  match class.order {
    :pro_rata => 0
    :oldest_first => day_number(debt)
    :newest_first => -day_number(debt)
  }
}

fn day_number(debt: Claim) -> Int {
  date = debt.date else fail Problem.missing_date(debt.id, debt.class)
  time.days_between(time.date(Moment.epoch()), date)
}
