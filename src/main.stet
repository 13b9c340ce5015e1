// music-queue --listen HOST:PORT [--data FOLDER]
//
// A control server for a simulated music player that coworkers share. README.md has the protocol.

import cli
import net
import shared_state
import tasks
import server/listener
import ./data_folder
import ./play_clock { PlayClock }
import ./state { Lock, Shared }
import ./storage { FolderStorage, Storage }
import ./talk
import ./waiting { HalfClosed }
import ./wire

// Only commands and the clock change the jukebox, so no request gets round those functions' claims.
claim never uses shared_state.change except [state.run, state.catch_up]

// Both do it through this one function, so with a folder, no change is shared before it's saved.
claim never uses shared_state.change except [state.save_and_share]

// Replies go through `wire.send`, since one that failed here would stop the requests behind it.
claim never uses listener.Connection.send
claim never uses listener.Connection.send_while_reading

// So do waits for input, which mustn't begin while a reply is being held back.
claim never uses listener.Connection.read_line except [wire.read_line]
claim never uses listener.Connection.wait_for_input_or except [wire.wait_for_input_or]

data Options is cli.Cli {
  listen: net.Address,  // where callers connect
  data: cli.File?,      // the folder that keeps the queue and the player through a restart
}

// The exit code is 2 for a bad option, and 1 for any other failure.
fn main() {
  Options { listen: address, data } = cli.read<Options>("music-queue")
  folder = data.map(name => data_folder.open(name.path()))
  shared = state.new(folder)
  options = talk.options(has_folder: folder is not none)
  half_closed_limit = options.effective_max_connections().ceil_div(2)
  with Shared = take shared,
      Lock = state.new_lock(),
      PlayClock = play_clock.new(),
      Storage = FolderStorage { folder },
      HalfClosed = waiting.new_tickets(half_closed_limit) {
    has_listened = listener.serve(
      address.host,
      address.port,
      options,
      port => Console.line("listening on {address.line_with_port(port)}"),
      connection => talk.handle_connection(edit connection),
      talk.send_goodbye,
      background: state.run_clock,
    )
    if not has_listened { tasks.quit(1) }
  }
}
