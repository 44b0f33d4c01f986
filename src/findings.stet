// Compares each switch with the members that it could meet.
import ./flow { Flow }
import ./golang { Survey, Switch }
import ./members { Members }
import ./policy { Policy }

// A switch that's missing at least one member. The index is its position in the survey.
pub data Finding { index: Size, switch: Switch, set_name: Text, missing: Members }

// The member has no case, a run can bring it to the switch, and no rule excuses it.
spec fn is_omitted(
  switch: Switch,
  set_name: [u8],
  points: [flow.Point],
  policy: Policy,
  key: Text,
  names: [Text],
) -> Bool {
  not switch.cases.has(key)
    and flow.has_path(points, key, switch.point)
    and not (switch.has_default and policy.has_default_rule(set_name, switch.path))
    and not policy.has_ignore_rules(names, set_name, switch.path)
}

// The same, for a switch of the survey, by its own set and its own flow.
spec fn omits(survey: Survey, policy: Policy, switch: Switch, key: Text, names: [Text]) -> Bool {
  switch.set < survey.sets.size
    and switch.flow < survey.flows.size
    and is_omitted(
      switch,
      survey.sets[switch.set].name,
      survey.flows[switch.flow],
      policy,
      key,
      names,
    )
}

pub spec fn reports(found: [Finding], index: Int, key: Text) -> Bool {
  any finding in found { finding.index == index and finding.missing.has(key) }
}

// Every finding has a member, and every member has a name.
pub spec fn are_named(found: [Finding]) -> Bool {
  every finding in found {
    not finding.missing.is_empty() and every _, names in finding.missing { names.size > 0 }
  }
}

pub spec fn are_in_order(found: [Finding]) -> Bool {
  every later in 0..found.size {
    every earlier in 0..later { found[earlier].index < found[later].index }
  }
}

pub fn of(survey: Survey, policy: Policy) -> List<Finding> {
  // Each finding is for the switch at its index, and they're in order, so none is there twice.
  claim every finding in result {
    finding.index < survey.switches.size
      and identical(finding.switch, survey.switches[finding.index])
      and finding.switch.set < survey.sets.size
      and finding.set_name == survey.sets[finding.switch.set].name
      and not finding.missing.is_empty()
  }

  claim are_in_order(result)
  claim are_named(result)

  // Whatever is reported is a member that its switch omits.
  claim every finding in result {
    every key, names in finding.missing {
      members.of(survey.sets[finding.switch.set]).get(key) == names
        and omits(survey, policy, finding.switch, key, names)
    }
  }

  // Whatever member any switch omits is reported.
  claim every index, switch in survey.switches {
    every key, names in members.of(survey.sets[switch.set]) {
      if omits(survey, policy, switch, key, names) { reports(result, index, key) }
    }
  }

  // With no policy, default or not, nothing that a run can bring to a switch goes unhandled and
  // unreported.
  claim if policy.defaults.is_empty() and policy.ignored.is_empty() {
    every index, switch in survey.switches {
      every key: Text {
        if members.is_in_use(survey.sets[switch.set], key)
            and flow.has_path(survey.flows[switch.flow], key, switch.point) {
          switch.cases.has(key) or reports(result, index, key)
        }
      }
    }
  }

  members_by_set = survey.sets.map(set => members.of(set))
  var findings = List<Finding>()
  for index, switch in survey.switches {
    set_name = survey.sets[switch.set].name
    missing =
      missing_from(switch, set_name, members_by_set[switch.set], survey.flows[switch.flow], policy)
    if not missing.is_empty() { findings.push(Finding { index, switch, set_name, missing }) }
  }

  findings
}

fn missing_from(
  switch: Switch,
  set_name: Str,
  all: Members,
  points: Flow,
  policy: Policy,
) -> Members {
  claim every key, names in result {
    all.get(key) == names and is_omitted(switch, set_name, points, policy, key, names)
  }

  claim every key, names in all {
    if is_omitted(switch, set_name, points, policy, key, names) { result.has(key) }
  }

  var missing = Members()
  if switch.has_default and policy.allows_default(set_name, switch.path) { return missing }
  for key, names in all {
    if switch.cases.has(key) or policy.ignores(names, set_name, switch.path) { continue }
    if flow.can_arrive(points, key, switch.point) { missing[key] = names }
  }

  missing
}
