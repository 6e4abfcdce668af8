// Sorts the differing histories into kinds, by the harms that each scheduler did, and by whether
// only the replacement lost work.

import ./comparison { Comparison }
import ./harms { Harm, harms_in }

data Kind { older: List<Harm>, replacement: List<Harm>, is_new_loss: Bool }

// The example is the first of its kind to be added.
pub data Finding { example: Comparison, count: Int }

pub type Survey { pub readonly explored: Int = 0, findings: Map<Kind, Finding> = Map() }
  // No example has the same restart times under both schedulers.
  claim every _, finding in @findings { finding.example.differs() }
  claim every kind, finding in @findings { kind.is_new_loss == shows_new_loss(finding.example) }

// Some restart of the replacement's lost work, forced or not, and none of the older scheduler's
// did.
spec fn shows_new_loss(compared: Comparison) -> Bool {
  compared.replacement.restarts.any(restart => restart.lost_work >= 1)
    and compared.older.restarts.all(restart => restart.lost_work < 1)
}

spec fn Survey.has_new_loss(self) -> Bool {
  any _, finding in @findings { shows_new_loss(finding.example) }
}

pub fn Survey.new() -> Survey { Survey {} }

pub fn Survey.differing(self) -> Int { @findings.values().sum(finding => finding.count) }

pub fn Survey.add(edit self, compared: Comparison) {
  // A history is counted, once, exactly if its restart times differ.
  claim @findings.values().sum(finding => finding.count)
    == (old @findings).values().sum(finding => finding.count)
      + if compared.older.restart_times() != compared.replacement.restart_times() { 1 } else { 0 }
  claim @explored == old @explored + 1

  // **Once only the replacement has lost work in a difference, an example shows that.**
  claim if old @has_new_loss() or compared.differs() and shows_new_loss(compared) {
    @has_new_loss()
  }

  @explored += 1
  if not compared.differs() { return }

  kind = Kind {
    older: harms_in(compared.policy, compared.older),
    replacement: harms_in(compared.policy, compared.replacement),
    is_new_loss: compared.replacement.loses_work() and not compared.older.loses_work(),
  }

  if edit @findings.get(kind) is some(finding) {
    finding.count += 1
  } else {
    @findings[kind] = Finding { example: compared, count: 1 }
  }
}

// Ordered by the older scheduler's worst harm, and then as they were found.
pub fn Survey.worst_first(self) -> List<Finding> {
  // Every kind is listed, so the counts that are printed add up to the total.
  claim result.size == @findings.size
  claim result.sum(finding => finding.count) == @differing()
  claim every finding in result { finding.example.differs() }
  claim if @has_new_loss() { result.any(finding => shows_new_loss(finding.example)) }

  @findings.entry_list().sorted_by(entry => entry.key.rank()).map(entry => entry.value)
}

fn Kind.rank(self) -> Int {
  if @older.first() is some(worst) { Int(worst) } else { Harm.all.size }
}
