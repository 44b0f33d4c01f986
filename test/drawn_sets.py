"""Draws closed sets, each of which is a Go type named T.

A set has its `declarations`, and `members`, which gives an expression for each member by the name that
the report uses. Each of its `cases` is some ways to write one case, and the members that it matches.
"""

VALUES = {
    "int": ["-1", "0", "1", "2", "3", "1 << 30"],
    "uint8": ["0", "1", "2", "'a'", "255"],
    "string": ['""', '"0"', '"a"', '"A"', '"a b"', '"\\xff"'],
    "float32": ["0", "0.1", "1", "-2.5", "1e30"],
    "bool": ["false", "true"],
}


class Constants:
    is_types = False

    def __init__(self, rng, basic):
        self.operators = ["==", "==", "!="] + ["<", "<=", ">", ">="] * (basic != "bool")
        self.declarations, self.members, self.cases = [f"type T {basic}"], {}, []
        for number, value in enumerate(rng.sample(VALUES[basic], min(rng.randint(2, 4), len(VALUES[basic])))):
            name = f"M{number}"
            spellings = [name, value, f"T({value})"]
            self.declarations.append(f"const {name} T = {value}")
            if rng.random() < 0.4:
                self.declarations.append(f"const Also{name} = {rng.choice([name, spellings[2]])}")
                spellings.append(f"Also{name}")
            self.members[name] = name
            self.cases.append((spellings, {name}))


class Types:
    is_types = True

    def __init__(self, rng):
        self.declarations = ["type T interface{ seal() }", "type Round interface{ T; round() }"]
        self.members, self.cases, round_members = {}, [], set()
        for number in range(rng.randint(2, 3)):
            name = f"M{number}"
            values = {name: f"{name}{{}}", f"*{name}": f"&{name}{{}}"}
            forms_by_receiver = {name: [name, f"*{name}"], f"*{name}": [f"*{name}"]}
            receiver = rng.choice([name, *values])
            forms = forms_by_receiver[receiver]
            self.declarations += [f"type {name} struct{{}}", f"type Also{name} = {name}", f"func ({receiver}) seal() {{}}"]
            stored = rng.sample(forms, rng.randint(1, len(forms)))
            self.members |= {form: values[form] for form in stored}
            self.cases += [([form, form.replace("M", "AlsoM")], {form} & set(stored)) for form in forms]
            if rng.random() < 0.6:
                receiver = rng.choice(list(values))
                self.declarations.append(f"func ({receiver}) round() {{}}")
                round_members |= set(forms_by_receiver[receiver]) & set(stored)
        self.cases.append((["Round", "interface{ Round }"], round_members))


def draw(rng):
    """Returns a group of constants for each basic type, and as many interfaces."""
    return [Constants(rng, basic) for basic in VALUES] + [Types(rng) for _ in VALUES]
