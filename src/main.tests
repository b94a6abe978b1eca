// The command's tests are in command/. They start main through this, since it's private.
import server/scenarios

pub fn with_file(name: Str, contents: Str, scene: fn()) {
  scenarios.run(main, autostart: false, files: [(name, contents)], scene)
}
