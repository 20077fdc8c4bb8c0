// These tests run the real client against the real server, on simulated machines.
import net
import random
import sim
import tasks
import server/scenarios {
  Checkpoint, CommandResult, HostProcess, checkpoint, heal_network, host, kill, main_host,
  partition, send_sigterm, wait,
}
import /src/main as server_program

with scenarios

fn contents(size: Size) -> List<u8> {
  var rng = random.new(size)
  rng.bytes(size)
}

// Any program that isn't `get` is played by `other_program`, which is given its name.
fn with_files(
  files: [(Str, [u8])],
  options: [Str] = [],
  other_program: fn(Str) -> u8,
  scenario: fn(),
) {
  scenarios.run(
    server_program.main,
    settings: ["--listen", "0.0.0.0:8090", "--root", "files"] + options,
    files: files,
    other_programs: name => if name == "get" { main() } else { other_program(name) },
    scenario,
  )
}

fn with_server(size: Size, options: [Str] = [], scenario: fn()) {
  with_files([("files/film", contents(size))], options, _ => panic("only get is run"), scenario)
}

fn get(
  machine: Str,
  name: Str = "film",
  options: Str = "",
  from: Str = "server:8090",
) -> CommandResult {
  host(machine).run_command("--from {from} {name} saved {options}", program: "get")
}

fn start_get() -> HostProcess {
  host("desk").start_command("--from server:8090 film saved", program: "get")
}

fn wait_for_speedup(since: Checkpoint) {
  while not since.was_logged("speedup") { wait(1ms) }
}

// Returns once the server has had the download's first acknowledgment.
fn get_partway() -> HostProcess {
  since = checkpoint()
  client = start_get()
  wait_for_speedup(since)
  client
}

fn saved_on(machine: Str) -> List<u8>? { host(machine).read_file_bytes("saved") }

test "a file of any size arrives whole" {
  size = each(0, 1, 1152, 1153, 100_000)
  with_server(size, () => {
    expect get("desk") == CommandResult {}
    expect saved_on("desk") == contents(size)
  })
}

test "a refusal is reported, and nothing is saved" {
  with_server(1, () => {
    expect get("desk", "poem")
      == CommandResult { exit_code: 1, stderr: "get: there's no such file\n" }
    expect get("desk", "n".repeat(wire.max_name_size(none) + 1)).exit_code == 2
    expect saved_on("desk") is none
  })
}

test "callers that download at once each get the whole file" {
  with_server(20_000, () => {
    machines: [Str] = ["a", "b", "c"]
    results = simulate(only: [], () => tasks.map(machines, machine => get(machine)))
    expect results.all(result => result == CommandResult {})
    for machine in machines { expect saved_on(machine) == contents(20_000) }
  })
}

test "a server that stops partway leaves the old file alone" {
  is_graceful = each(true, false)
  with_server(500_000, () => {
    host("desk").write_file("saved", "old")
    client = get_partway()
    if is_graceful { send_sigterm() } else { kill() }

    expect client.wait_for_exit(2m) == 1 and saved_on("desk") == copy "old".bytes
    expect client.stderr().contains(if is_graceful { "shutting down" } else { "silent" })
  })
}

test "whatever fails, the caller gets the whole file or an error" {
  with_server(15_000, () => {
    result = simulate(() => get("desk"))
    if result.exit_code == 0 { expect saved_on("desk") is not none }
    if saved_on("desk") is some(saved) { expect saved == contents(15_000) }
  })
}

test "the client gives up on a server that never answers" {
  with_server(1, () => {
    partition([host("desk")])
    client = start_get()
    expect client.wait_for_exit(59s) is none and client.wait_for_exit(2s) == 1
    expect client.stderr() == "get: the server has been silent for a minute\n"
  })
}

test "the client gives up after a minute in which it only got chunks that it already had" {
  with_server(500_000, () => {
    since = checkpoint()
    client = get_partway()

    // The server hears no more acknowledgments, so it keeps resending.
    host("desk").block_traffic_to(main_host())
    expect client.wait_for_exit(59s) is none and client.wait_for_exit(2s) == 1
    expect since.was_logged("resend") and saved_on("desk") is none
    expect client.stderr() == "get: nothing new has arrived for a minute\n"
  })
}

test "a download that keeps making progress may take longer than a minute" {
  with_server(500_000, () => {
    client = get_partway()
    for _ in 0..2 {
      partition([host("desk")])
      expect client.wait_for_exit(40s) is none
      healed = checkpoint()
      heal_network()
      wait_for_speedup(healed)
    }

    expect client.wait_for_exit(1m) == 0 and saved_on("desk") == contents(500_000)
  })
}

// Returns the last word of each download's first line.
fn start_endings(since: Checkpoint) -> List<Text> {
  starts = since.log_lines().filter(line => line.contains(" start "))
  starts.map(line => "{line.split(' ').last() else ""}")
}

test "callers that download at once can each tighten the server's limit, but not loosen it" {
  with_server(20_000, ["--max-delay", "25"], () => {
    since = checkpoint()
    callers: [(Str, Str)] = [("a", ""), ("b", "--max-delay 1000"), ("c", "--max-delay 5")]
    results = tasks.map(callers, ((machine, options)) => get(machine, options: options))
    expect results.all(result => result == CommandResult {})
    for (machine, _) in callers { expect saved_on(machine) == contents(20_000) }
    expect start_endings(since).sorted() == ["max_delay=25ms", "max_delay=25ms", "max_delay=5ms"]
  })
}

test "if the server has no limit, a caller's applies to just its own download" {
  with_server(1, () => {
    since = checkpoint()
    for options in ["--max-delay 50", "", "--max-delay 1000"] {
      expect get("desk", options: options) == CommandResult {}
    }

    expect start_endings(since) == ["max_delay=50ms", "bytes=1", "max_delay=1s"]
  })
}

test "a bad limit is a bad option, and so is a name that leaves no room for the limit" {
  with_server(1, () => {
    for limit in ["4", "1001", "2.5", "25ms"] {
      expect get("desk", options: "--max-delay {limit}").exit_code == 2
    }

    name = "{"n/".repeat(597)}nn"
    missing = CommandResult { exit_code: 1, stderr: "get: there's no such file\n" }
    expect name.size == 1196 and get("desk", name, "--max-delay 25") == missing
    too_long = get("desk", "{name}n", "--max-delay 25")
    expect too_long.exit_code == 2 and too_long.stderr.contains("NAME is too long")
    expect get("desk", "{name}n") == missing
  })
}

// Carries datagrams between a caller and the server. `carry` returns what to pass on, if anything.
fn relay(carry: fn([u8]) -> List<u8>?) -> u8 {
  :ok(socket) = Udp.listen("0.0.0.0", 9000) else return 1
  var caller: net.Peer? = none
  loop {
    var datagram = List<u8>()
    :ok(_, peer) = Udp.receive(socket, edit datagram, wire.max_datagram_size) else return 0
    passed = carry(datagram) else continue
    if caller is some(first) and first != peer {
      _ = Udp.reply(socket, first, passed)
    } else {
      caller = peer
      _ = Udp.send(socket, "server", 8090, passed)
    }
  }
}

// Starts the relay with this name, on a machine of its own.
fn get_through(relay_name: Str, name: Str, options: Str = "") -> CommandResult {
  _ = host(relay_name).start_command("", program: relay_name)
  get("desk", name, options, from: "{relay_name}:9000")
}

// Takes 10 ms each way, and loses every acknowledgment and close.
fn deaf_relay() -> u8 {
  relay(datagram => {
    if wire.decode(datagram)?.body is some(:ack(_) | :close) { return none }
    _ = tasks.sleep(10ms)
    copy datagram
  })
}

test "if the server never hears that a file has arrived, it resends for a minute and gives up" {
  sim.set_max_delay(0ms)
  with_files([("files/note", contents(10))], other_program: _ => deaf_relay(), () => {
    since = checkpoint()
    expect get_through("deaf", "note") == CommandResult {} and saved_on("desk") == contents(10)
    expect checkpoint().at - since.at < 1000

    // The log has the start line, and then gains one line at each of these times.
    for index, seconds in [1, 3, 7, 15, 23, 31, 39, 47, 55, 60] {
      wait((since.at + seconds * 1000 - 200 - checkpoint().at) * 1ms)
      expect starts_resends_and_ends(since).size == index + 1
      wait(400ms)
      expect starts_resends_and_ends(since).size == index + 2
    }

    lines = starts_resends_and_ends(since)
    expect lines[1..10].all(
      line => line.contains(" resend chunk=0 ") and line.contains(" why=timeout ")
    )
    expect lines[10].ends_with(" end why=abandoned packets=10 ignored_acks=0")
  })
}

fn starts_resends_and_ends(since: Checkpoint) -> List<Text> {
  since.log_lines().filter(line => line.split(' ').get(2) is some("start" | "resend" | "end"))
}

// Ids, cookies and receipts are random, so a byte that was overwritten might change in one download
// and not in another. A mask changes it in both.
type Damage =
  | flip(at: u16, bit: u8)
  | scramble(at: u16, masks: List<u8>)
  | cut(size: u16)
  | extend(List<u8>)

fn Damage.apply(self, datagram: [u8]) -> List<u8> {
  var damaged = copy datagram
  match self {
    :flip(at, bit) => damaged[Int(at) % datagram.size] ^= 1 << (bit % 8)
    :scramble(at, masks) => for index, mask in masks {
      damaged[(Int(at) + index) % datagram.size] ^= mask
    }
    :cut(size) => damaged.truncate(Int(size) % datagram.size)
    :extend(bytes) => damaged.extend(bytes)
  }

  damaged
}

// Damages one datagram, counting from 0, or loses it if the damage would change it.
fn damaging_relay(victim: Int, damage: Damage, is_lost: Bool) -> u8 {
  var count = 0
  relay(datagram => {
    passed = if count == victim { damage.apply(datagram) } else { copy datagram }
    count += 1
    if is_lost and passed != datagram { none } else { passed }
  })
}

// Fetches three chunks through each kind of relay, and compares what the server did.
fn expect_as_if_lost(victim: Int, damage: Damage, options: Str) {
  sim.set_max_delay(0ms)
  with_files(
    [("files/part0", contents(3000)), ("files/part1", contents(3001))],
    other_program: name => damaging_relay(victim, damage, is_lost: name == "losing"),
    () => {
      stories = ["losing", "damaging"].map(path => {
        since = checkpoint()
        expect get_through(path, "part0", options) == CommandResult {}
        expect saved_on("desk") == contents(3000)
        wait(100ms)
        since.log_lines()
          .flat_map(line => line.words().filter(is_part_of_story).map(word => "{word}"))
      })

      expect stories[0] == stories[1]
    },
  )
}

// Times and addresses differ from one download to the next.
fn is_part_of_story(word: Str) -> Bool {
  word.cut('=').0 is "file" | "max_delay" | "why" | "chunk" | "packets" | "ignored_acks"
}

type Victim = Int where 0 <= it < 10

test "whichever datagram is damaged, and however, it's as if it had been lost" (
  victim: Victim,
  damage: Damage,
  has_limit: Bool,
) {
  expect_as_if_lost(victim, damage, if has_limit { "--max-delay 25" } else { "" })
}

test "a datagram that's damaged into the older version is as good as lost too" {
  expect_as_if_lost(each(0..10), :scramble(2, [2 ^ 1]), "")
}
