// The terms in which each report claims that it says only what enough visits did.
import ./quests { Quest }
import ./tally { Finding, Tally, VisitNumber }

// The quests of each visit, and how many visits a finding needs.
pub spec data Evidence { visits: List<List<Quest>>, min_visits: Size }

pub spec fn Evidence.has(self, quest: Quest, visit: VisitNumber) -> Bool {
  visit < @visits.size and @visits[visit].has(quest)
}

// Every visit that the tally counts for a key has a quest that shows that key.
pub spec fn Evidence.backs<K: Key + Copy + Owned>(
  self,
  counts: Tally<K>,
  shows: fn(K, Quest) -> Bool,
) -> Bool {
  counts.min_visits == @min_visits and every key: K {
    every visit: VisitNumber {
      if counts.has(key, visit) {
        visit < @visits.size and any quest in @visits[visit] { shows(key, quest) }
      }
    }
  }
}

// The finding counts enough separate visits, and each has a quest that shows it.
pub spec fn Evidence.bears_out<K: Key + Copy + Owned>(
  self,
  finding: Finding<K>,
  shows: fn(K, Quest) -> Bool,
) -> Bool {
  finding.visits.size >= @min_visits
    and tally.are_separate(finding.visits)
    and every visit in finding.visits {
      visit < @visits.size and any quest in @visits[visit] { shows(finding.key, quest) }
    }
}

// ## The same, for what it takes a quest and the very next one to show

pub spec fn Evidence.has_with_next(self, quest: Quest, next: Quest?, visit: VisitNumber) -> Bool {
  visit < @visits.size
    and any at, own in @visits[visit] { own == quest and @visits[visit].get(at + 1) == next }
}

spec fn Evidence.shows_with_next<K: Key + Copy + Owned>(
  self,
  key: K,
  visit: VisitNumber,
  shows: fn(K, Quest, Quest?) -> Bool,
) -> Bool {
  visit < @visits.size
    and any at, quest in @visits[visit] { shows(key, quest, @visits[visit].get(at + 1)) }
}

pub spec fn Evidence.backs_with_next<K: Key + Copy + Owned>(
  self,
  counts: Tally<K>,
  shows: fn(K, Quest, Quest?) -> Bool,
) -> Bool {
  counts.min_visits == @min_visits and every key: K {
    every visit: VisitNumber {
      if counts.has(key, visit) { @shows_with_next(key, visit, shows) }
    }
  }
}

pub spec fn Evidence.bears_out_with_next<K: Key + Copy + Owned>(
  self,
  finding: Finding<K>,
  shows: fn(K, Quest, Quest?) -> Bool,
) -> Bool {
  finding.visits.size >= @min_visits
    and tally.are_separate(finding.visits)
    and every visit in finding.visits { @shows_with_next(finding.key, visit, shows) }
}
