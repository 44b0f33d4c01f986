"""What the scripts share: writing a module, running a command and reading the report."""
import os
import random
import re
import subprocess
import sys
from collections import namedtuple
from pathlib import Path

GO_MOD = "module sample\n\ngo 1.24\n"

# A line of the report. Each member is as it's printed there, such as `Pair[K, V]` or `Canceled (or Cancelled)`.
Finding = namedtuple("Finding", "path line column set members has_default")
FINDING = re.compile(r"(.*):(\d+):(\d+): switch on (.*) is missing (.*?)( \(the policy doesn't let its default stand in\))?")


def seeded():
    """The seed is 1, unless the script is given another."""
    return random.Random(int(sys.argv[1]) if len(sys.argv) > 1 else 1)


def fill(template, **words):
    """Replaces these words, which are in capitals."""
    return re.sub(r"\b[A-Z]+\b", lambda word: words.get(word[0], word[0]), template)


def run(*command, folder=".", exit_code=0, stderr=None, seconds=300):
    ran = subprocess.run(command, cwd=folder, capture_output=True, text=True, timeout=seconds)
    assert ran.returncode == exit_code, f"{command} exited with {ran.returncode}: {ran.stdout}{ran.stderr}"
    assert stderr in (None, ran.stderr), f"{command} printed {ran.stderr!r}, and not {stderr!r}"
    return ran.stdout


def write_module(folder, files):
    for name, text in {"go.mod": GO_MOD, **files}.items():
        path = Path(folder, name)
        path.parent.mkdir(parents=True, exist_ok=True)
        path.write_text(text)


def findings_in(report):
    findings = []
    for text in report.splitlines():
        match = FINDING.fullmatch(text)
        assert match, f"this isn't a line of a report: {text!r}"
        path, line, column, name, members, note = match.groups()
        findings.append(Finding(path, int(line), int(column), name, split_members(members), bool(note)))
    return findings


def split_members(text):
    """A comma between brackets is part of a member."""
    members, parts = [], []
    for part in text.split(", "):
        parts.append(part)
        member = ", ".join(parts)
        if sum(map(member.count, "([{")) == sum(map(member.count, ")]}")):
            members.append(member)
            parts = []
    assert not parts, f"a bracket is left open in {text!r}"
    return members


def names_of(member):
    """Returns Canceled and Cancelled for `Canceled (or Cancelled)`."""
    first, _, others = member.partition(" (or ")
    return [first, *others.removesuffix(")").split(", ")] if others else [first]


def check(folder, *options, exit_code=1, stderr=None):
    """Returns the findings of $PROGRAM's `check`."""
    return findings_in(run(os.environ["PROGRAM"], "check", folder, *options, exit_code=exit_code, stderr=stderr))


def ignore_by_name(folder, findings):
    """Sees that a policy can excuse each member, by the names in the report."""
    policy = Path(folder, "missingcase.policy")
    policy.write_text("".join(f"ignore {member} of {found.set}\n" for found in findings for member in found.members))
    check(folder, exit_code=0)
    policy.unlink()
