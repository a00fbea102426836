import random
import ../share/helpers { outlook_of }
import ../share/units { Money }
import ./plain_tank { PlainLoad, PlainOffer, PlainTank }

fn bid(day: Int, liters: Int, price: Price) -> Bid { Bid { load: Load { day, liters }, price } }

// These tanks hold 100 liters, and wash 10 a day.
test "less shortage comes first, then the reserve, then the price, and then fewer loads" {
  expect best_set([bid(0, 29, 1), bid(0, 100, 900)], outlook_of(0, [], 3)) == [false, true]
  (plain, careful) = (outlook_of(0, [], 3), outlook_of(0, [], 3, reserve: 5))
  expect best_set([bid(0, 30, 1), bid(0, 80, 900)], plain) == [true, false]
  expect best_set([bid(0, 30, 1), bid(0, 80, 900)], careful) == [false, true]
  expect best_set([bid(0, 15, 1), bid(0, 30, 2.01), bid(1, 15, 1)], plain) == [true, false, true]
  expect best_set([bid(0, 15, 1), bid(0, 30, 2), bid(1, 15, 1)], plain) == [false, true, false]
}

test "a liter of shortage outweighs any amount below the reserve" {
  outlook = outlook_of(0, [], 3, reserve: 100)
  expect best_set([bid(0, 30, 1), bid(1, 100, 1)], outlook) == [true, false]
}

test "nothing is taken that doesn't help, even if it's free" {
  expect best_set([bid(0, 10, 0)], outlook_of(30, [], 3)) == [false]
  expect best_set([], outlook_of(0, [], 3))?.size == 0
}

test "of two offers that tie, the first is taken" {
  expect best_set([bid(0, 30, 5), bid(0, 30, 5)], outlook_of(0, [], 3)) == [true, false]
}

test "an overflow counts after the window, but only if the set adds to it" {
  outlook = outlook_of(0, [(0, 10), (0, 10), (0, 10), (0, 10), (120, 10)], 3)
  expect best_set([bid(0, 41, 1), bid(0, 40, 2)], outlook) == [false, true]
}

// An empty tank that needs all that it holds every day, and bids for the first day that all differ.
fn doubling(count: Int, capacity: Int) -> (List<Bid>, Outlook) {
  flows = List.filled(42, Flow { delivered: 0, needed: capacity })
  (
    List.filled_by(count, power => bid(0, 1 << power, 1)),
    Outlook { ..outlook_of(0, [], 3), plan: Plan { capacity, opening: 0, flows } },
  )
}

test "any 18 offers are compared, and a search with too many levels is refused" {
  set_time_limit(2m)
  (few, vast) = doubling(18, 1_000_000_000)
  expect best_set(few, vast) == List.filled(18, true)
  expect best_set(doubling(19, 1).0, vast) is none
}

test "a thousand offers are compared if they're in round sizes" {
  bids = List.filled_by(1_000, at => bid(at / 500, 10, Money.units(2_000 - at)))
  taken = best_set(bids, outlook_of(0, [], 3)) else panic("it was refused")
  expect List.filled_by(1_000, at => at).filter(at => taken[at]) == [499, 998, 999]
}

// Sizes and prices are drawn from few values, so that ties and exact fits are common.
test "the set that's found is as good as the best of all the sets, by the plain tank" (seed: u32) {
  set_time_limit(2m)
  var dice = random.new(seed)
  (step, window, reserve) = ([1, 5, 10][dice.below(3)], 3 + dice.below(6), dice.below(3) * 15)
  var tank = PlainTank { capacity: 100, read_level: dice.below(11) * 10 }
  tank.usual_needs = tank.usual_needs.map(_ => dice.below(5) * 10)
  tank.loads = List.filled_by(dice.below(3), _ => {
    PlainLoad { id: "", day: dice.below(12), liters: 10 + dice.below(10) * 10 }
  })

  offers = List
    .filled_by(dice.below(8), _ => {
      liters = step + dice.below(70 / step) * step
      PlainOffer { day: dice.below(window), liters, cents: dice.below(5) * 100 }
    })
    .sorted_by(offer => offer.day)

  days = List.filled_by(12, day => {
    (tank.loads.filter(load => load.day == day).sum(load => load.liters), tank.usual_needs[day])
  })

  bids = offers.map(offer => bid(offer.day, offer.liters, Money.units(offer.cents)))
  taken = best_set(bids, outlook_of(tank.read_level, days, window, reserve: reserve))
    else panic("refused")
  set = List.filled_by(offers.size, at => at).filter(at => taken[at]).map(at => offers[at])
  expect tank.score(set, window, reserve) == tank.best_score(offers, window, reserve)
}
