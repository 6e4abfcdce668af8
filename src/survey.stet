// Sorts the differing histories into kinds, by the harms that each scheduler did.

import ./comparison { Comparison }
import ./harms { Harm, harms_in }

data Kind { older: List<Harm>, replacement: List<Harm> }

// The example is the first of its kind to be added.
pub data Finding { example: Comparison, count: Int }

pub type Survey { pub readonly explored: Int = 0, findings: Map<Kind, Finding> = Map() }
  // No example has the same restart times under both schedulers.
  claim every _, finding in @findings { finding.example.differs() }

pub fn Survey.new() -> Survey { Survey {} }

pub fn Survey.differing(self) -> Int { @findings.values().sum(finding => finding.count) }

pub fn Survey.add(edit self, compared: Comparison) {
  // A history is counted, once, exactly if its restart times differ.
  claim @findings.values().sum(finding => finding.count)
    == (old @findings).values().sum(finding => finding.count)
      + if compared.older.restart_times() != compared.replacement.restart_times() { 1 } else { 0 }
  claim @explored == old @explored + 1

  @explored += 1
  if not compared.differs() { return }

  kind = Kind {
    older: harms_in(compared.policy, compared.older),
    replacement: harms_in(compared.policy, compared.replacement),
  }

  if edit @findings.get(kind) is some(finding) {
    finding.count += 1
  } else {
    @findings[kind] = Finding { example: compared, count: 1 }
  }
}

// Ordered by the older scheduler's worst harm, and then as they were found.
pub fn Survey.worst_first(self) -> List<Finding> {
  // Every kind is listed, so the counts that are printed add up to the total.
  claim result.size == @findings.size
  claim result.sum(finding => finding.count) == @differing()
  claim every finding in result { finding.example.differs() }

  @findings.entry_list().sorted_by(entry => entry.key.rank()).map(entry => entry.value)
}

fn Kind.rank(self) -> Int {
  if @older.first() is some(worst) { Int(worst) } else { Harm.all.size }
}
