// The file server. The exit code is 2 for a bad option, and 1 for any other failure.
import cli
import error
import file_details
import io
import net
import serving
import tasks
import /share/wire { MaxDelay }
import ./download
import ./inboxes
import ./sender
import ./served_file
import ./server
import ./window

// The server only opens files, looks at them and reads them.
claim never uses files except [
  io.stat,
  io.open,
  io.File.stat,
  file_details.metadata_of,
  io.File.read_at,
]

// A file is read to send its chunks, and once as it's opened, to see that it ends at its listed
// size.
claim never uses io.File.read_at except [download.Download.transmit, served_file.open]

// Each of these has one way in, so the claims there cover the whole server.
claim never uses io.open except [served_file.open]
claim never uses download.Download.transmit except [download.Download.send_file]
claim never uses download.run except [server.Server.run_downloads]
claim never uses inboxes.Inboxes.open except [server.Server.admit]
claim never uses window.Window.undo except [sender.Sender.undo_mistakes]

// Serves files over UDP, as fast as each caller's path allows.
data Options {
  listen: net.Address,   // where callers send their requests
  root: cli.File,        // the folder to serve
  max_delay: MaxDelay?,  // slow every download when it meets a queue of more than this
}

Options is cli.Cli { max_delay as "--max-delay MS" }

pub fn main() {
  options = cli.read<Options>("server")
  address = options.listen
  root = options.root.path()
  if io.stat(root)?.kind is not some(:folder) {
    fail cli.invalid("server", "--root isn't a folder")
  }

  _serving = serving.begin()
  socket = net.listen_udp(address.host, address.port)
  port = LocalPort.of_socket(socket) else fail error.other("the socket has no port")
  Console.line("listening on {address.line_with_port(port)}")

  was_told_to_stop = tasks.cancel_when(
    () => {
      server.serve(socket, root, options.max_delay)
      tasks.is_canceled()
    },
    () => { _ = Signal.wait_for_term() },
  )
  if not was_told_to_stop { fail error.other("the socket failed") }
}
