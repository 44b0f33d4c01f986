test "the module's path is read from its line or its block" {
  (text, path) = each(
    ("module example.com/shop\n\ngo 1.24\n", "example.com/shop"),
    ("// module old\r\nmodule \"shop\" // new\r\n", "shop"),
    ("module (\n\tshop\n)\n", "shop"),
    ("ignore (\n\tmodule\n\tx\n)\nmodule shop// new", "shop"),
  )

  expect parse(text).import_path == path
}

expect parse("go 1.24\nrequire module v1.0.0\n") fails NoModulePath {}

test "an ignore line covers whole names, and all that's below them" {
  (lines, folder, is_ignored) = each(
    ("ignore ./x", "x/a", true),
    ("ignore ./x", "a/x", false),
    ("ignore ./x", "xs", false),
    ("ignore x", "a/x/b", true),
    ("ignore x", "ax", false),
    ("ignore x/y/", "a/x/y", true),
    ("ignore ./", "", false),
    (`ignore "my \"caf\u00e9\" (old)" // gone`, `my "café" (old)`, true),
    ("require (\n\tignore v1\n)", "v1", false),
  )

  expect parse("module shop\n{lines}\n").ignores(folder) == is_ignored
}
