// Compares each switch with the members that it could meet.
import ./flow { Flow }
import ./golang { Survey, Switch }
import ./members { Members }
import ./policy { Policy }

// A switch that's missing at least one member. The index is its position in the survey.
pub data Finding { index: Size, switch: Switch, set_name: Text, missing: Members }

pub fn of(survey: Survey, policy: Policy) -> List<Finding> {
  members_by_set = survey.sets.map(set => members.of(set))
  var findings = List<Finding>()
  for index, switch in survey.switches {
    set_name = survey.sets[switch.set].name
    missing =
      missing_from(switch, set_name, members_by_set[switch.set], survey.flows[switch.flow], policy)
    if not missing.is_empty() { findings.push(Finding { index, switch, set_name, missing }) }
  }

  findings
}

fn missing_from(
  switch: Switch,
  set_name: Str,
  all: Members,
  points: Flow,
  policy: Policy,
) -> Members {
  // Only a member that has no case, and that no check rules out, is asked for.
  claim every key, _ in result {
    all.has(key) and not switch.cases.has(key) and flow.can_arrive(points, key, switch.point)
  }

  // Each of those is, if it can get there, unless the policy excuses it.
  claim every key, names in all {
    if not switch.cases.has(key) and flow.can_arrive(points, key, switch.point) {
      result.has(key)
        == not ((switch.has_default and policy.allows_default(set_name, switch.path))
          or policy.ignores(names, set_name, switch.path))
    }
  }

  // With no policy, default or not, nothing that a run can bring here goes unhandled and
  // unreported.
  claim if policy.defaults.is_empty() and policy.ignored.is_empty() {
    every key, _ in all {
      every steps: Int {
        if flow.arrives(points, key, switch.point, steps) {
          switch.cases.has(key) or result.has(key)
        }
      }
    }
  }

  var missing = Members()
  if switch.has_default and policy.allows_default(set_name, switch.path) { return missing }
  for key, names in all {
    if switch.cases.has(key) or policy.ignores(names, set_name, switch.path) { continue }
    if flow.can_arrive(points, key, switch.point) { missing[key] = names }
  }

  missing
}
