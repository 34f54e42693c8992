// Where each regular stands with the station, in words.
import ../rules/cast { Fish, Wrasse }
import ../rules/opinion {
  Visit, impression, is_friend, judgment_ignores_gossip, look_alike_to, opinion, regard, trusts,
}
import ../words { deed, grudge }

pub table Standing | title: Str           | color: Literal {
  stranger         | "No opinion yet"     | "#c3cdc9"
  devoted          | "Devoted"            | "#ffd23f"
  friendly         | "A friend"           | "#6fe8a8"
  undecided        | "Undecided"          | "#7fdcff"
  avoids_pip       | "Avoids Pip"         | "#ffa45c"
  avoids_nori      | "Avoids Nori"        | "#ffa45c"
  prefers_shrimp   | "Prefers the shrimp" | "#ff9488"
}

pub fn standing_of(visits: [Visit], fish: Fish) -> Standing {
  if not visits.any(visit => visit.is_known_to(fish)) { return :stranger }
  match (trusts(visits, fish, :pip), trusts(visits, fish, :nori)) {
    (false, false) => :prefers_shrimp
    (false, true) => :avoids_pip
    (true, false) => :avoids_nori
    _ if regard(visits, fish) >= 75 => :devoted
    _ => if is_friend(visits, fish) { :friendly } else { :undecided }
  }
}

// Gossip can't change the standing on a fish's card, or the grudge that it shows in line.
pub proof fn standing_ignores_gossip(ours: [Visit], theirs: [Visit], fish: Fish) {
  require look_alike_to(fish, ours, theirs)
  claim standing_of(ours, fish) == standing_of(theirs, fish)
  claim grudge(ours, fish) == grudge(theirs, fish)

  judgment_ignores_gossip(ours, theirs, fish)
}

pub data Memory { visit: Visit, impression: Int }

// Every visit that this fish had or saw, with the latest first.
pub fn memories(visits: [Visit], fish: Fish) -> List<Memory> {
  // Each opinion is the sum of the figures in the memories of that cleaner.
  claim every who: Wrasse {
    result.sum(it => if it.visit.cleaner == who { it.impression } else { 0 })
      == opinion(visits, fish, who)
  }

  // They're just the visits that it had or saw, even those that moved nothing.
  claim result.reversed().map(it => it.visit)
    == visits.filter(it => it.customer == fish or it.witnesses.has(fish))

  // Each figure is how far that visit moved the fish's opinion of its cleaner.
  claim result.reversed().map(it => it.impression) == figures(visits, fish)

  var remembered = List<Memory>()
  for at, visit in visits {
    invariant remembered.map(it => it.visit) == visits[..at].filter(it => it.is_known_to(fish))
    invariant remembered.map(it => it.impression) == figures(visits[..at], fish)
    invariant every who: Wrasse {
      remembered.sum(it => if it.visit.cleaner == who { it.impression } else { 0 })
        == opinion(visits[..at], fish, who)
    }

    if visit.is_known_to(fish) {
      remembered.push(Memory { visit, impression: impression(visits, at, fish) })
    }
  }

  remembered.reversed()
}

// How far each visit that this fish had or saw moved its opinion, oldest first.
spec fn figures(visits: [Visit], fish: Fish) -> [Int] {
  last = visits.last() else return []
  earlier = visits[..visits.size - 1]
  if last.customer != fish and not last.witnesses.has(fish) { return figures(earlier, fish) }
  figures(earlier, fish)
    + [opinion(visits, fish, last.cleaner) - opinion(earlier, fish, last.cleaner)]
}

pub fn recollection(visit: Visit, fish: Fish) -> Text {
  if visit.customer == fish {
    "{deed(visit, "me")}."
  } else {
    "I watched as {deed(visit, visit.customer.title)}."
  }
}

pub table biography(fish: Fish) -> Str {
  :bruno     => "Has had the same ledge for eleven years, and has opinions about the new ones."
  :dotty     => "Corners badly. Apologizes to the coral."
  :marmalade => "Only ever pops out for five minutes, since the anemone gets lonely."
  :duchess   => "Does not queue, but has been known to pause behind other fish."
  :bristle   => "Working on staying calm, with mixed results."
  :morris    => "That's just his face. He's really very pleased to see you."
  :paloma    => "Eats rock and makes beaches. Has three more reefs to get to before lunch."
  :tango     => "Meant to be somewhere else, but can't remember where."
  :dash      => "Is already late."
  :stiletto  => "Hangs quite still, and notices everything."
  :captain   => "Has never eaten a cleaner, and would like some credit for it."
  :luna      => "Drifts in from the open sea as the moon fills, with a whole zoo on board."
}
