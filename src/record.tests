import server/scenarios { CommandResult, run_command }
import ./shop { refusal, with_shop }

fn omission_in(path: Str) -> Omission {
  Omission { path, function: "T.f", set_name: "Shape", name: "Pair[K, V]" }
}

test "lines may be in any order, with blank lines or CRLF" {
  lines = ["", "b c.go\tT.f\tShape\tPair[K, V]\t12", " ", "a.go\tT.f\tShape\tPair[K, V]\t01"]
  newline = each("\n", "\r\n")
  expect parse(lines.join(newline) + each("", newline)) == Map.of_pairs([
    (omission_in("a.go"), big.Nat.from_u64(1)),
    (omission_in("b c.go"), big.Nat.from_u64(12)),
  ])
}

test "a record is read as it was written, unless a line couldn't be" (
  lines: List<(Omission, u64)>,
) {
  var record = Record()
  for (omission, count) in lines {
    // No name is empty, and no count is 0.
    Omission { path, function, set_name, name } = omission
    named = Omission {
      path: "{path}.go",
      function: "f{function}",
      set_name: "{set_name}S",
      name: "A{name}",
    }

    record[named] = big.Nat.from_u64(count).add(big.Nat.from_u64(1))
  }

  text = format(record) catch UnwritablePath(_) {
    fields = lines.map(((it, _)) => it.path + it.function + it.set_name + it.name).join("")
    expect fields.has('\t') or fields.has('\n')
    return
  }

  expect parse(text) == record
}

test "a path may begin with a byte order mark, even on the first line" {
  record = Map.of_pairs([(omission_in("\u{feff}a.go"), big.Nat.from_u64(1))])
  expect parse(format(record)) == record
}

test "lines are sorted by each field's bytes in turn" {
  sorted = [
    "B.go\tf\tS\tA\t1\n",
    "a.go\tT\tS\tA\t1\n",
    "a.go\tT.m\tS\t*B\t99999999999999999999999\n",
    "a.go\tT.m\tS\tA\t2\n",
    "a.go\tT.m\tS2\tA\t1\n",
    "a.go\u{1}.go\tT\tS\tA\t1\n",
    "a/a.go\tf\tS\tA\t1\n",
    "é.go\tf\tS\tA\t1\n",
  ]

  expect format(parse(sorted.reversed().join(""))) == sorted.join("")
}

test "a bad line is refused by its number" {
  (text, problem) = each(
    ("=======", Problem.bad_fields),
    ("a.go f S B 1", Problem.bad_fields),
    ("a.go\tf\tS\t1", Problem.bad_fields),
    ("a.go\tf\tS\tB\t1\t", Problem.bad_fields),
    ("a.go\tf\tS\tB\t1\t1", Problem.bad_fields),
    ("\tf\tS\tB\t1", Problem.bad_fields),
    ("a.go\tf\tS\t\t1", Problem.bad_fields),
    ("a.go\tf\tS\tB\t", Problem.bad_fields),
    ("a.go\tf\tS\tB\t0", Problem.bad_count),
    ("a.go\tf\tS\tB\t-1", Problem.bad_count),
    ("a.go\tf\tS\tB\t+1", Problem.bad_count),
    ("a.go\tf\tS\tB\t1.0", Problem.bad_count),
    ("a.go\tf\tS\tB\t1 ", Problem.bad_count),
    ("a.go\tf\tS\tA\t1", Problem.repeated),
    ("a.go\tf\tS\tA\t2", Problem.repeated),
  )

  expect parse("a.go\tf\tS\tA\t1\r\n\n{text}\nworse\n") fails BadLine(bad)
    and bad == BadLine { line: 3, problem }
}

expect parse(['\n', 0xff]) fails BadLine { line: 2, problem: :not_utf8 }

test "a bad record stops the commands that read it, and no others" with scenarios {
  with_shop([("missingcase.accepted", "a.go\tf\tStatus\tShipped\t1\n\n=======\n")], () => {
    for command in ["check", "diff", "write"] {
      expect run_command("{command} shop")
        == refusal("missingcase.accepted:3: {Problem.bad_fields.message}")
      expect run_command("{command} --all shop") == CommandResult {}
    }

    expect run_command("{each("accept", "prune")} {each("shop", "--all shop")}")
      == refusal("missingcase.accepted:3: {Problem.bad_fields.message}")
    expect run_command("sets shop") == CommandResult {}
  })
}

test "a record that can't be read isn't taken for an empty one" with scenarios {
  with_shop([("missingcase.accepted/inner", "")], () => {
    expect run_command("check shop") == refusal("shop/missingcase.accepted: it's a folder")
  })
}

test "a byte order mark at the start is passed over" with scenarios {
  source = `package shop; type K int; const A K = 1; func f() { switch A {} }`
  with_shop([("a.go", source), ("missingcase.accepted", "\u{feff}a.go\tf\tK\tA\t1\n")], () => {
    expect run_command("check shop") == CommandResult {}
  })
}
