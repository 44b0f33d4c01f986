// Compares each switch with the members that it could meet.
import ./golang { Survey, Switch }
import ./members { Members }

// A switch that's missing at least one member.
pub data Finding { switch: Switch, set_name: Text, missing: Members }

pub fn of(survey: Survey) -> List<Finding> {
  members_by_set = survey.sets.map(set => members.of(set))
  var findings = List<Finding>()
  for switch in survey.switches {
    missing = missing_from(switch, members_by_set[switch.set])
    if not missing.is_empty() {
      findings.push(Finding { switch, set_name: survey.sets[switch.set].name, missing })
    }
  }

  findings
}

fn missing_from(switch: Switch, all: Members) -> Members {
  claim every key: Text {
    result.has(key) == (all.has(key) and not switch.cases.has(key))
  }

  var missing = Members()
  for key, names in all {
    if not switch.cases.has(key) { missing[key] = names }
  }

  missing
}
