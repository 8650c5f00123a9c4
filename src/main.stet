// A server that turns a boat's sonar pings into depths, drop-offs and fish schools. README.md has
// the protocol.
import cli
import net
import tasks
import server/listener
import ./echoes { Levels }
import ./ping { Strength }
import ./talk

data Options is cli.Cli {
  listen: net.Address,                                 // where sounders connect
  echo_level: Strength = echoes.usual_echo_level,      // the weakest sample that isn't noise
  seabed_level: Strength = echoes.usual_seabed_level,  // the weakest that can be the seabed
}

// The exit code is 2 for a bad option, and 1 for any other failure.
fn main() {
  Options { listen: address, echo_level, seabed_level } = cli.read<Options>("seabed")
  if not (0 < echo_level <= seabed_level) {
    fail cli.invalid("seabed", "--echo-level must be from 1 up to --seabed-level")
  }

  levels = Levels { echo: echo_level, seabed: seabed_level }
  has_listened = listener.serve(
    address.host,
    address.port,
    talk.options,
    port => Console.line("listening on {address.line_with_port(port)}"),
    connection => talk.handle_connection(edit connection, levels),
    talk.send_goodbye,
  )
  if not has_listened { tasks.quit(1) }
}
