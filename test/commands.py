"""What the scripts that compare the program with Go share."""
import os
import random
import re
import subprocess
import sys
from pathlib import Path

GO_MOD = "module sample\n\ngo 1.24\n"


def seeded():
    """The seed is 1, unless the script is given another."""
    return random.Random(int(sys.argv[1]) if len(sys.argv) > 1 else 1)


def fill(template, **words):
    """Replaces these words, which are in capitals."""
    return re.sub(r"\b[A-Z]+\b", lambda word: words.get(word[0], word[0]), template)


def run(*command, folder=".", exit_code=0, stderr=None):
    ran = subprocess.run(command, cwd=folder, capture_output=True, text=True, timeout=300)
    assert ran.returncode == exit_code, f"{command} exited with {ran.returncode}: {ran.stdout}{ran.stderr}"
    assert stderr in (None, ran.stderr), f"{command} printed {ran.stderr!r}, and not {stderr!r}"
    return ran.stdout


def write_module(folder, files):
    for name, text in {"go.mod": GO_MOD, **files}.items():
        path = Path(folder, name)
        path.parent.mkdir(parents=True, exist_ok=True)
        path.write_text(text)


def ignore_by_name(folder, report):
    """Sees that a policy can excuse each member, by the names in the report."""
    policy, rules = Path(folder, "missingcase.policy"), []
    for name, members in re.findall(r"switch on (.*) is missing (.*?)(?: \(the policy.*)?$", report, re.M):
        parts = []
        for part in members.split(", "):
            parts.append(part)
            member = ", ".join(parts)
            if member.count("[") == member.count("]"):  # Otherwise the comma is inside a name.
                rules.append(f"ignore {member} of {name}\n")
                parts = []
    policy.write_text("".join(rules))
    run(os.environ["PROGRAM"], "check", folder)
    policy.unlink()
