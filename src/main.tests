// A simulated machine that runs the real main, for the tests in end_to_end/.
import server/scenarios
import ./end_to_end/fake_commands
import ./end_to_end/fake_exports { export_script }

with scenarios

// Runs the scene on a machine that has this program, and the commands that reports run. Its export
// is `export_script("1")`, until the scene registers another.
pub fn with_machine(scene: fn()) {
  scenarios.run(main, autostart: false, other_programs: run_program, () => {
    Exec.register("export", export_script("1"))
    scene()
  })
}

fn run_program(name: Str) -> u8 {
  if name == "/proc/self/exe" { main() } else { fake_commands.run(name) }
}
