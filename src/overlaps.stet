// Finds the processes that count as something disposable, and also match something more precious.
import ./kernel { Process }
import ./others { Snapshot }
import ./rules { Preference, Rules }

// `process` counts as the first of these groups, and also matches the later.
pub data Overlap { groups: Preference, process: Process }

// One for each pair of groups, with its lowest pid, in order of the groups' names.
pub fn find(wishes: Rules, snapshot: Snapshot) -> List<Overlap> {
  order = wishes.order()
  var found = List<Overlap>()
  for process in snapshot.survey.processes {
    first = process.group() else continue
    for later in process.matched {
      groups = Preference { first, later }
      if order[first][later] and found.all(each => each.groups != groups) {
        found.push(Overlap { groups, process })
      }
    }
  }

  found.sorted_by(each => {
    (wishes.groups[each.groups.first].name[..], wishes.groups[each.groups.later].name[..])
  })
}
