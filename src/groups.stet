// Gathers the compared articles that have the same difference, or the same new fault.
import ./board { Entry }
import ./differences { Change, Difference }

// Something that was found, and the indexes of the entries that have it.
pub data Group<T> { finding: T, entries: List<Int> }

spec fn has_change(entry: Entry, change: Change) -> Bool {
  entry.progress is :done(outcome)
    and outcome.value is :compared(pair)
    and pair.differences.any(difference => difference.change == change)
}

// Each group has the context from its first article. The largest groups come first.
pub fn of_differences(entries: [Entry]) -> List<Group<Difference>> {
  // Every difference is shown, and only once.
  claim every entry in entries {
    if entry.progress is :done(outcome) and outcome.value is :compared(pair) {
      every difference in pair.differences {
        result.any(group => group.finding.change == difference.change)
      }
    }
  }

  claim result.all_distinct(group => group.finding.change)

  // A group has exactly the articles that have its difference, once each.
  claim every group in result {
    group.entries.size > 0 and group.entries.all_distinct(at => at)
  }

  claim every group in result {
    every at: Int {
      group.entries.has(at)
        == (0 <= at < entries.size and has_change(entries[at], group.finding.change))
    }
  }

  found = entries.map(entry => if entry.comparison() is some(sides) {
    copy sides.differences
  } else {
    []
  })

  grouped(found, difference => copy difference.change)
}

spec fn has_fault(entry: Entry, fault: Text) -> Bool {
  entry.progress is :done(outcome)
    and outcome.value is :compared(pair)
    and pair.new_faults.has(fault)
}

pub fn of_faults(entries: [Entry]) -> List<Group<Text>> {
  claim every entry in entries {
    every fault: Text {
      if has_fault(entry, fault) { result.any(group => group.finding == fault) }
    }
  }

  claim result.all_distinct(group => group.finding)
  claim every group in result {
    every at: Int {
      group.entries.has(at) == (0 <= at < entries.size and has_fault(entries[at], group.finding))
    }
  }

  found =
    entries.map(entry => if entry.comparison() is some(sides) { copy sides.new_faults } else { [] })

  grouped(found, fault => copy fault)
}

// `found` has each entry's findings. Those with the same key make a group.
fn grouped<T: Copy, K: Key + Copy>(found: [List<T>], key: fn(T) -> K) -> List<Group<T>> {
  proved require every findings in found { findings.all_distinct(key) }
  claim every findings in found {
    every finding in findings { result.any(group => key(group.finding) == key(finding)) }
  }

  claim result.all_distinct(group => key(group.finding))
  claim every group in result {
    group.entries.size > 0 and group.entries.all_distinct(at => at)
  }

  claim every group in result {
    every at in group.entries {
      0 <= at < found.size and found[at].any(finding => key(finding) == key(group.finding))
    }
  }

  claim every group in result {
    every at, findings in found {
      every finding in findings {
        if key(finding) == key(group.finding) { group.entries.has(at) }
      }
    }
  }

  var groups = Map<K, Group<T>>()
  for at, findings in found {
    invariant every common, group in groups {
      key(group.finding) == common
        and group.entries.size > 0
        and group.entries.all_distinct(member => member)
    }

    invariant every common, group in groups {
      every member in group.entries {
        0 <= member < at and found[member].any(other => key(other) == common)
      }
    }

    invariant every member in 0..at {
      every other in found[member] {
        groups.has(key(other)) and groups[key(other)].entries.has(member)
      }
    }

    for done, finding in findings {
      invariant every common, group in groups {
        key(group.finding) == common
          and group.entries.size > 0
          and group.entries.all_distinct(member => member)
      }

      invariant every common, group in groups {
        every member in group.entries {
          0 <= member <= at and found[member].any(other => key(other) == common)
        }
      }

      invariant every common, group in groups {
        if group.entries.has(at) {
          any earlier in 0..done { key(findings[earlier]) == common }
        }
      }

      invariant every member in 0..at {
        every other in found[member] {
          groups.has(key(other)) and groups[key(other)].entries.has(member)
        }
      }

      invariant every other in findings[..done] {
        groups.has(key(other)) and groups[key(other)].entries.has(at)
      }

      groups.get_or_insert(key(finding), Group { finding, entries: [] }).entries.push(at)
    }
  }

  groups.values().sorted_by(group => -group.entries.size)
}
