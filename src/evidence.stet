// The terms in which each report claims that it says only what enough visits did.
import ./quests { Quest }
import ./tally { Finding, Tally, VisitNumber }

// The quests of each visit, and how many visits a finding needs.
pub spec data Evidence { visits: List<List<Quest>>, min_visits: Size }

pub spec fn Evidence.has(self, quest: Quest, visit: VisitNumber) -> Bool {
  visit < @visits.size and @visits[visit].has(quest)
}

// Every visit that the tally counts for a key has a quest that shows that key.
pub spec fn Evidence.backs<K: Key + Copy + Owned>(
  self,
  counts: Tally<K>,
  shows: fn(K, Quest) -> Bool,
) -> Bool {
  counts.min_visits == @min_visits and every key: K {
    every visit: VisitNumber {
      if counts.has(key, visit) {
        visit < @visits.size and any quest in @visits[visit] { shows(key, quest) }
      }
    }
  }
}

// The finding counts enough separate visits, and each has a quest that shows it.
pub spec fn Evidence.bears_out<K: Key + Copy + Owned>(
  self,
  finding: Finding<K>,
  shows: fn(K, Quest) -> Bool,
) -> Bool {
  finding.visits.size >= @min_visits
    and tally.are_separate(finding.visits)
    and every visit in finding.visits {
      visit < @visits.size and any quest in @visits[visit] { shows(finding.key, quest) }
    }
}
