// Copies of a request that arrive after its download has finished.
import server/scenarios { checkpoint, wait }
import /share/wire { DownloadId }
import ./setup { ack_of, cookie_for, id, other_id, packets_from, request, send, with_server }

with scenarios

test "late copies of requests take no places from new downloads" {
  with_server(() => {
    since = checkpoint()
    for number in 0..100 {
      own_id = DownloadId { ..id, number: u64(number) }
      asking = request(cookie_for("ann", own_id), "note")
      some(:data(packet)) = send("ann", asking, own_id) else panic("it wasn't served")
      expect send("ann", ack_of([packet]), own_id) is none and send("ann", :close, own_id) is none
      expect send("ann", asking, own_id) is none
    }

    expect since.log_lines().count(line => line.contains(" start ")) == 100
  })
}

test "a download that was closed isn't started again, unless it has a new id" {
  with_server(() => {
    asking = request(cookie_for("ann"), "film")
    expect packets_from("ann", send("ann", asking)).size == 10
    expect send("ann", :close) is none
    wait(100ms)
    expect send("ann", asking) is none

    since = checkpoint()
    var next = send("ann", request(cookie_for("ann", other_id), "film"), other_id), got = List<u8>()
    while next is some(:data(packet)) {
      got.extend(packet.bytes)
      next = send("ann", ack_of([packet]), other_id)
    }

    expect got.utf8_lossy() == "f".repeat(30 * 1152) and since.was_logged("end why=delivered")
  })
}

type Farewell = ack | close | ack_and_close

// A late copy is of any request for which a cookie has been taken.
type Visit =
  | fetch(is_ann: Bool, is_other_id: Bool, farewell: Farewell)
  | take_cookie(is_ann: Bool, is_other_id: Bool)
  | late_copy(u8)
  | wait_16s

type Asked { caller: Text, id: DownloadId, cookie: u64 }

fn Asked.new(is_ann: Bool, is_other_id: Bool) -> Asked {
  caller = if is_ann { "ann" } else { "bo" }
  own_id = if is_other_id { other_id } else { id }
  Asked { caller, id: own_id, cookie: cookie_for(caller, own_id) }
}

test "a finished download is only sent again to a caller who asks afresh" (visits: [Visit; 8]) {
  with_server(() => {
    since = checkpoint()

    // A request is spent if its cookie was handed out before a download with its id finished.
    var history = List<Asked>(), spent = List<Asked>(), served = 0
    var finished_at = Map<(Text, DownloadId), Int>()
    for visit in visits {
      var farewell = Farewell.close
      asked = match visit {
        :fetch(is_ann, is_other_id, how) => {
          farewell = how
          history.push(Asked.new(is_ann, is_other_id))
          history[history.size - 1]
        }
        :take_cookie(is_ann, is_other_id) => {
          history.push(Asked.new(is_ann, is_other_id))
          continue
        }
        :late_copy(pick) => history.get(Int(pick) % max(history.size, 1)) else continue
        :wait_16s => {
          wait(16s)
          continue
        }
      }

      key = (asked.caller, asked.id)
      reply = send(asked.caller, request(asked.cookie, "note"), asked.id)
      if spent.has(asked) { expect reply is none | some(:challenge(_)) }
      if visit is :fetch(_, _, _)
          and checkpoint().at - (finished_at.get(key) else -60_000) > 31_000 {
        expect reply is some(:data(_))
      }

      some(:data(packet)) = reply else continue
      if farewell is not :close {
        expect send(asked.caller, ack_of([packet]), asked.id) is none
      }

      if farewell is not :ack { expect send(asked.caller, :close, asked.id) is none }
      served += 1
      finished_at[key] = checkpoint().at
      spent.append(history.filter(earlier => (earlier.caller, earlier.id) == key))
    }

    expect since.log_lines().count(line => line.contains(" start ")) == served
  })
}
