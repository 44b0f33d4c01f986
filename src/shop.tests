// What the end-to-end tests share. They run the real main and Go glue on a simulated machine.
import server/scenarios { CommandResult, write_file }
import ./main

// Runs a test's commands on a machine that has the module example.com/shop in the folder shop.
pub fn with_shop(files: [(Str, Str)], scene: fn()) {
  scenarios.run(main.main, autostart: false, () => {
    write_file("shop/go.mod", "module example.com/shop\n")
    for (path, source) in files { write_file("shop/{path}", source) }
    scene()
  })
}

pub fn refusal(message: Str) -> CommandResult {
  CommandResult { exit_code: 2, stderr: "missingcase: {message}\n" }
}
