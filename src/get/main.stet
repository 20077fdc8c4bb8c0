// The client. The exit code is 2 for a bad option, and 1 for any other failure.
import cli
import error
import io
import settings
import sockets
import system
import /share/wire { MaxDelay }
import ./client { Client }

// Every datagram goes through the check of its id.
claim never uses wire.decode except [client.Client.decode]

// Downloads a file.
data Options {
  from: settings.Peer,   // the server
  name: Text,            // the file's path below the server's folder
  out: cli.File,         // where to save it, once all of it has arrived
  max_delay: MaxDelay?,  // slow down on meeting a queue of more than this
}

Options is cli.Cli { name as "NAME", out as "OUT", max_delay as "--max-delay MS" }

fn download(server: settings.Peer, name: [u8], out: Path, max_delay: MaxDelay?) {
  :ok(socket) =
    Udp.connect(server.host, server.port) else fail error.other("can't reach the server")
  client = Client.new(socket)
  {
    first = client.request(name, max_delay)
    io.save_with(out, add => client.receive_file(first, add))
  } catch e {
    client.close()
    fail e
  }

  client.close()
}

fn main() -> u8 {
  options = cli.read<Options>("get") catch e { return cli.report(e) }
  name = system.encode_file_name(options.name)
    else return cli.report(cli.invalid("get", "NAME isn't a file name"))
  if name.size > wire.max_name_size(options.max_delay) {
    return cli.report(cli.invalid("get", "NAME is too long"))
  }

  (exit_code, received) = sockets.until_signal([:int, :term, :hup], 5s, () => {
    download(options.from, name, options.out.path(), options.max_delay) catch e {
      return io.report(1, "get: {e}")
    }

    0
  })

  if received is some(signal) { Signals.exit_with_signal(signal) }
  exit_code
}
