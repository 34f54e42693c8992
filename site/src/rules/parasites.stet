// The books that account for every parasite on the reef. Only this file can write in them.
import json { Json }
import ./cast { Fish, Wrasse, cast_size }

// There's no room on a fish for more than this.
pub const heaviest_load = 12

pub type Load = Int where 0 <= it <= heaviest_load

// No season gives more than a full load a day, for one customer or for all twelve.
pub const most_for_a_customer = 120
pub const most_for_the_reef = 1440

// One customer's parasites: those that it has now, and what became of all the others.
pub data Host { carried: Load = 0, caught: Int = 0, eaten_here: Int = 0, eaten_elsewhere: Int = 0 }

pub type Parasites {
  pub readonly hosts: [Host; cast_size] = [Host {}; cast_size],
  pub readonly eaten: [Int; 2] = [0; 2],
}
  // What the cleaners have eaten is exactly what the customers have lost at the station.
  claim @eaten[0] + @eaten[1] == @hosts.sum(host => host.eaten_here)
  // No parasite leaves a customer without being eaten.
  claim every host in @hosts {
    host.caught == host.carried + host.eaten_here + host.eaten_elsewhere
  }
  // No count is negative, or more than a season could give.
  claim every host in @hosts {
    host.eaten_here >= 0 and host.eaten_elsewhere >= 0 and host.caught <= most_for_a_customer
  }
  claim every count in @eaten { 0 <= count <= most_for_the_reef }

pub Host is Json
pub Parasites is Json

pub fn Parasites.new() -> Parasites { Parasites {} }

pub fn Parasites.on(self, fish: Fish) -> Load { @hosts[Int(fish)].carried }

pub fn Parasites.eaten_by(self, cleaner: Wrasse) -> Int { @eaten[Int(cleaner)] }

pub fn Parasites.caught_by(self, fish: Fish) -> Int { @hosts[Int(fish)].caught }

// Those that a fish has caught and no longer carries. New ones can't hide a loss from this.
pub spec fn Parasites.removed_from(self, fish: Fish) -> Int { @caught_by(fish) - @on(fish) }

pub fn Parasites.eat(edit self, cleaner: Wrasse, customer: Fish) {
  proved require @on(customer) > 0
  claim every fish: Fish {
    @on(fish) == old @on(fish) - (if fish == customer { 1 } else { 0 })
  }

  claim every who: Wrasse {
    @eaten_by(who) == old @eaten_by(who) + (if who == cleaner { 1 } else { 0 })
  }

  edit host = @hosts[Int(customer)]
  host.carried -= 1
  host.eaten_here += 1
  @eaten[Int(cleaner)] += 1
}

// The shrimp at the wreck are honest, but they only ever find half.
pub fn Parasites.visit_shrimp(edit self, customer: Fish) {
  edit host = @hosts[Int(customer)]
  found = host.carried / 2
  host.carried -= found
  host.eaten_elsewhere += found
}

pub fn Parasites.infest(edit self, customer: Fish, count: Load) {
  proved require @caught_by(customer) + count <= most_for_a_customer
  claim every fish: Fish {
    @caught_by(fish) <= old @caught_by(fish) + (if fish == customer { count } else { 0 })
  }

  edit host = @hosts[Int(customer)]
  settled = min(count, heaviest_load - host.carried)
  host.carried += settled
  host.caught += settled
}
