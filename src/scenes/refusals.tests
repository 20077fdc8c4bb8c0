// Requests that are refused, and how the log accounts for them.
import file_details
import tasks
import server/scenarios { Checkpoint, checkpoint, main_host, send_sigterm, udp_connect_to, wait }
import /share/wire
import ./setup { ack_of, ask, cookie_for, request, send, start_download, with_server }

with scenarios

fn refused_lines(since: Checkpoint) -> Int {
  since.log_lines().count(line => line.starts_with("refused "))
}

fn unlogged_counts(since: Checkpoint) -> List<Int> {
  since.log_lines().filter_map(line => line.strip_prefix("refusals_not_logged count=")?.to_int())
}

test "a name that can't be served is refused" {
  with_server(() => {
    for name in ["poem", "more", "song/verse"] { expect ask("ann", name) == :refusal(:not_found) }
    for name in ["", "../secret", "more/../../secret", "/secret", "song\0"] {
      expect ask("ann", name) == :refusal(:bad_name)
    }
  })
}

test "a refused request is answered and logged each time that it's repeated" {
  with_server(() => {
    since = checkpoint()
    cookie = cookie_for("ann")
    for _ in 0..3 {
      expect send("ann", request(cookie, "nope")) == :refusal(:not_found)
    }

    wait(3s)
    expect refused_lines(since) == 3 and since.log_lines().size == 3
  })
}

test "a flood of refusals takes a few lines, which account for them all" {
  with_server(() => {
    since = checkpoint()
    asking = request(cookie_for("ann"), "x{"/x".repeat(599)}")

    // A simulated round trip takes 3 ms, so it's test/refusals.py that fits 2,000 in a second.
    for _ in 0..200 { expect send("ann", asking) == :refusal(:not_found) }
    expect checkpoint().at - since.at < 1000

    if each(true, false) { send_sigterm() } else { wait(2s) }
    expect refused_lines(since) == 10 and unlogged_counts(since).sum() == 190
  })
}

test "callers that are refused at once share the limit, and a download's lines are outside it" {
  with_server(() => {
    callers = List.filled_by(30, index => "caller-{index}")
    for caller in callers { udp_connect_to(caller, 8090) }
    since = checkpoint()
    expect tasks
      .map(callers, caller => ask(caller, "nope"))
      .all(reply => reply == :refusal(:not_found))

    packets = start_download("ann", "film")
    main_host().write_file("files/film", "shorter")
    expect send("ann", ack_of(packets)) == :refusal(:changed)
    wait(2s)
    expect refused_lines(since) == 10 and unlogged_counts(since) == [20]
    expect since.was_logged("start caller=") and since.was_logged("end why=changed")
  })
}

// Something happened between these two times, in ms.
type Span { from: Int, to: Int }

// Follows the log as it's written, and holds it to the limits on refusals.
type LogAudit {
  since: Checkpoint,
  logged: List<Span> = [],
  uncounted: List<Span> = [],
  last_count: Span? = none,
}

// Reads the new lines. `refusal` is what a caller has been told since the last call.
fn LogAudit.read(edit self, refusal: wire.Refusal? = none) {
  span = Span { from: @since.at, to: checkpoint().at }
  refused = refused_lines(@since)
  counts = unlogged_counts(@since)
  lines_each = if refusal == :unreadable { 2 } else { 1 }
  expect @since.log_lines().size == refused * lines_each + counts.size
  @since = checkpoint()

  if refused > 0 {
    expect refused == 1 and refusal is not none
    @logged.push(span)
    if @logged.size > 10 { expect span.to - @logged[@logged.size - 11].from >= 1000 }
  } else if refusal is not none {
    expect @logged.count(earlier => span.from - earlier.to <= 1000) >= 10
    @uncounted.push(span)
  }

  for count in counts {
    expect 0 < count <= @uncounted.size
    if @last_count is some(earlier) { expect span.to - earlier.from >= 1000 }
    @last_count = span
    @uncounted.remove_range(0, count)
  }

  expect @uncounted.all(earlier => span.to - earlier.from <= 2000)
}

table WrongName | text: Str | refusal: wire.Refusal {
  missing       | "nope"    | :not_found
  outside       | "../up"   | :bad_name
  link_out      | "link"    | :unreadable
}

type Burst { name: WrongName, count: Int, pause_tenths: Int }
  where 1 <= count <= 12 and 0 <= pause_tenths <= 12

test "however requests are refused, the log accounts for them in a few lines a second" (
  bursts: [Burst; 5],
) {
  with_server(() => {
    main_host().run_function(() => file_details.make_symlink("../secret", "files/link"))
    callers = ["ann", "bo"]
    cookies = callers.map(caller => cookie_for(caller))
    var audit = LogAudit { since: checkpoint() }
    for index, Burst { name, count, pause_tenths } in bursts {
      for _ in 0..count {
        expect send(callers[index % 2], request(cookies[index % 2], name.text))
          == :refusal(name.refusal)
        audit.read(name.refusal)
      }

      for _ in 0..pause_tenths {
        wait(100ms)
        audit.read()
      }
    }

    send_sigterm()
    expect unlogged_counts(audit.since).sum() == audit.uncounted.size
    expect not unlogged_counts(audit.since).has(0)
  })
}
