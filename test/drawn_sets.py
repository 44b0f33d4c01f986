"""Draws closed sets, each of which is a Go type named T.

A set has its `declarations`, and `members`, which gives an expression for each member by the name that
the report uses. Each of its `cases` is some ways to write one case, and the members that it matches.
"""

VALUES = {
    "int": ["-1", "0", "1", "2", "3", "1 << 30"],
    "uint8": ["0", "1", "2", "'a'", "255"],
    "string": ['""', '"0"', '"a"', '"A"', '"a b"', '"\\xff"'],
    "float32": ["0", "0.1", "1", "-2.5", "1e30"],
    "bool": ["false", "true"],
}

# Constants that aren't members, and whether they part the next member from those above it.
BYSTANDERS = [("", False)] * 3 + [
    ("Limit# = 77; Mark# = 'x'; Debug# = false", False),
    ('Header# string = "header"; Footer# = "footer"', True),
    ('); const ( Prefix# = "prefix"', True),
]


class Constants:
    is_types = False

    def __init__(self, rng, basic):
        self.basic = basic
        self.operators = ["==", "==", "!="] + ["<", "<=", ">", ">="] * (basic != "bool")
        self.declarations, self.members, self.cases = [f"type T {basic}", "const ("], {}, []
        for number, value in enumerate(rng.sample(VALUES[basic], min(rng.randint(2, 4), len(VALUES[basic])))):
            name = f"M{number}"
            spellings = [name, value, f"T({value})"]
            bystanders, is_apart = rng.choice(BYSTANDERS)
            ways = [f"T = {value}", f"= T({value})"]
            if basic == "string" and number > 0 and not is_apart:
                ways += [f"= {value}", f'= "" + {value}'] * 2
            self.declarations += [bystanders.replace("#", str(number)), f"{name} {rng.choice(ways)}"]
            if rng.random() < 0.4:
                self.declarations.append(f"Also{name} {rng.choice(ways + [f'= {name}', ''])}")
                spellings.append(f"Also{name}")
            if basic != "string":
                self.declarations.append(f'Unit{number} = "unit"')
            self.members[name] = name
            self.cases.append((spellings, {name}))
        self.declarations.append(")")


class Types:
    is_types = True

    def __init__(self, rng):
        self.declarations = ["type T interface{ seal() }", "type Round interface{ T; round() }"]
        self.members, self.cases, round_members = {}, [], set()
        for number in range(rng.randint(2, 3)):
            name = f"M{number}"
            values = {name: f"{name}{{}}", f"*{name}": f"&{name}{{}}"}
            forms_by_receiver = {name: [name, f"*{name}"], f"*{name}": [f"*{name}"]}
            receiver = rng.choice([name, *values])
            forms = forms_by_receiver[receiver]
            self.declarations += [f"type {name} struct{{}}", f"type Also{name} = {name}", f"func ({receiver}) seal() {{}}"]
            stored = rng.sample(forms, rng.randint(1, len(forms)))
            self.members |= {form: values[form] for form in stored}
            self.cases += [([form, form.replace("M", "AlsoM")], {form} & set(stored)) for form in forms]
            if rng.random() < 0.6:
                receiver = rng.choice(list(values))
                self.declarations.append(f"func ({receiver}) round() {{}}")
                round_members |= set(forms_by_receiver[receiver]) & set(stored)
        self.cases.append((["Round", "interface{ Round }"], round_members))


def draw(rng):
    """Returns groups of constants, with more of strings since those can leave out their type, and interfaces."""
    return [Constants(rng, basic) for basic in [*VALUES, "string", "string"]] + [Types(rng) for _ in VALUES]
