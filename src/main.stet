// corridor --listen HOST:PORT
//
// Runs the impossible corridor experiment. LAB_TOKENS holds the researchers' tokens, as name:token
// pairs, and DATA names the folder for the results. README.md describes the dialogue.
import cli
import net
import system
import tasks
import server/config
import server/listener
import server/saved_state
import ./lab
import ./layout
import ./report
import ./results
import ./secrecy
import ./session
import ./state { database }
import ./talk

// Nobody is enrolled or stopped, and no report or table is made, until a lab token has been
// accepted.
claim before lab.Researcher.respond inside talk.handle_connection { lab.sign_in returned some(_) }
claim never uses state.State.enroll except [lab.Researcher.respond]
claim never uses session.Session.stop except [lab.Researcher.respond]
claim never uses report.Report.new except [lab.Researcher.respond]
claim never uses results.lines_for except [lab.Researcher.respond]

// Nobody can connect unless any saved results are from this maze.
claim before listener.serve {
  state.State.suits_maze(drawing: layout.drawing) returned true
}

data Options is cli.Cli {
  listen: net.Address,  // where participants and researchers connect
}

fn run_listener(address: net.Address, lab_tokens: config.Tokens) {
  has_listened = listener.serve(
    address.host,
    address.port,
    talk.options,
    port => Console.line("listening on {address.line_with_port(port)}"),
    connection => talk.handle_connection(edit connection, lab_tokens),
    talk.send_goodbye,
  )
  if not has_listened { tasks.quit(1) }
}

fn main() {
  system.private_file_modes()  // so that this machine's other users can't read the results
  options = cli.read<Options>("corridor")
  lab_tokens = config.tokens_from_env("LAB_TOKENS")
  with saved_state.Store = database.open() {
    if not database.state().suits_maze(layout.drawing) {
      fail config.exit_error(2, "DATA holds results from another maze, so choose a new folder")
    }

    database.upkeep().run(() => run_listener(options.listen, lab_tokens))
  }
}
