// Counts the separate visits behind each finding. Every phrase in a report comes out of a Tally,
// and a Tally gives out only the keys that enough visits share.

const max_examples = 3

// Visits are numbered in the order that they're studied.
pub type VisitNumber = Size

pub type Tally<K: Key + Copy + Owned> {
  pub readonly min_visits: Size,
  visits: Map<K, List<VisitNumber>> = Map(),
}
  claim every _, numbers in @visits { are_separate(numbers) }

pub spec fn are_separate(numbers: [VisitNumber]) -> Bool {
  every i in 0..numbers.size {
    every j in 0..i { numbers[j] < numbers[i] }
  }
}

// Only a Tally makes one.
pub type Finding<K: Key + Copy + Owned> {
  pub readonly key: K,
  pub readonly visits: List<VisitNumber>,
}

pub spec fn Tally.has(self, key: K, visit: VisitNumber) -> Bool {
  @visits.get(key) is some(numbers) and numbers.has(visit)
}

pub fn Tally.new<K>(min_visits: Size) -> Tally<K> { Tally<K> { min_visits } }

pub fn Tally.add(edit self, key: K, visit: VisitNumber) {
  // This visit is all that's added, and only to this key.
  spec earlier = (old @visits).get(key) else []
  claim @visits.get(key) is some(now)
    and now == if earlier.has(visit) { earlier } else { earlier + [visit] }
  claim every other: K {
    if other != key { @visits.get(other) == (old @visits).get(other) }
  }

  edit numbers = @visits.get_or_insert(key, [])
  if numbers.last() is some(latest) {
    if visit == latest { return }
    if visit < latest { panic("visits are studied in order") }
  }

  numbers.push(visit)
}

pub fn Tally.count(self, key: K) -> Size { @visits.get(key)?.size else 0 }

spec fn Tally.may_show(self, finding: Finding<K>) -> Bool {
  finding.visits.size >= @min_visits
    and are_separate(finding.visits)
    and @visits.get(finding.key) == finding.visits
}

// The findings that may be shown, with the commonest first.
pub fn Tally.common(self) -> List<Finding<K>> {
  claim every finding in result { @may_show(finding) }
  claim every key, visits in @visits {
    if visits.size >= @min_visits {
      any finding in result { finding.key == key }
    }
  }

  var found = List<Finding<K>>()
  for key, visits in @visits {
    if visits.size >= @min_visits { found.push(Finding<K> { key, visits }) }
  }

  found.sort_by(finding => -finding.visits.size)
  found
}

// The commonest few findings in each group.
pub fn Tally.examples<K, G: Key + Copy + Owned>(
  self,
  group_of: fn(K) -> G,
) -> Map<G, List<Finding<K>>> {
  claim every group, findings in result {
    every finding in findings { @may_show(finding) and group_of(finding.key) == group }
  }

  var groups = Map<G, List<Finding<K>>>()
  for finding in @common() {
    edit findings = groups.get_or_insert(group_of(finding.key), [])
    if findings.size < max_examples { findings.push(finding) }
  }

  groups
}

// As in "tax (12), vat (5)".
pub fn describe<K: Key + Copy + Owned>(findings: [Finding<K>], label_of: fn(K) -> Text) -> Text {
  findings.map(finding => "{label_of(finding.key)} ({finding.visits.size})").join(", ")
}
