// What the end-to-end tests share. They run the real main and Go glue on a simulated machine.
import server/scenarios { CommandResult, run_command, write_file }
import ./main

// Runs a test's commands on a machine that has the module example.com/shop in the folder shop.
pub fn with_shop(files: [(Str, Str)], scene: fn()) {
  scenarios.run(main.main, autostart: false, () => {
    write_file("shop/go.mod", "module example.com/shop\n")
    for (path, source) in files { write_file("shop/{path}", source) }
    scene()
  })
}

pub fn refusal(message: Str) -> CommandResult {
  CommandResult { exit_code: 2, stderr: "missingcase: {message}\n" }
}

pub const no_default = " (the policy doesn't let its default stand in)"

// Checks the shop, and expects these members to be missing, with "; " between switches.
pub fn expect_missing(missing: Str) {
  checked = run_command("check shop")
  lists = checked.stdout.lines().map(line => line.cut_text(" is missing ").1 else line)
  expect checked.stderr == ""
  expect lists.join("; ") == missing
  expect checked.exit_code == if missing.is_empty() { 0 } else { 1 }
}

pub fn expect_missing_in_file(source: Str, missing: Str) {
  with_shop([("a.go", source)], () => expect_missing(missing))
}

const declarations = `
  package shop
  import ("log"; "os"; "time")
  var _, _, _ = log.Print, os.Exit, time.Now
  type Status int
  type State = Status
  const ( A Status = iota; B; C; Bee = B )
  func next() Status { return A }
  func (s *Status) reset() { *s = A }
  type Order struct{ Status Status; Total int; Next *Order }
  var o *Order
  type Shape interface{ shape() }
  type Round interface{ Shape; round() }
  type ( Circle struct{}; Oval struct{}; Square struct{}; Ring = Circle )
  func (Circle) shape() {}
  func (Circle) round() {}
  func (*Oval) shape() {}
  func (*Oval) round() {}
  func (*Square) shape() {}
  func f(s Status, x Shape, ok bool) {
  `

// The body is that of the function f, which the declarations above end with.
pub fn expect_missing_in_body(body: Str, missing: Str) {
  expect_missing_in_file("{declarations}\n{body}\n}\n", missing)
}
