// How many packets may be unacknowledged at once. The window doubles each round trip (slow start)
// until it first halves, on loss or delay. After that it grows by one each round trip. A timeout
// takes it to its smallest, unless that flight has already slowed, and slow start brings it back.
import ./delay { Queue }
import ./trace { LossCause, Trace }

const initial_size = 10
pub const min_size = 2
pub const max_size = 16_384  // This bounds a download's memory.

// How many slowdowns in a row can be undone. Where stragglers take many round trips, dozens of
// mistaken ones pile up.
const max_remembered = 1024

pub type WindowSize = Int where min_size <= it <= max_size

pub type Window {
  pub readonly size: WindowSize = initial_size,
  // Slow start ends at this size.
  pub readonly threshold: WindowSize = max_size,
  // Packets with lower numbers were sent before the latest slowdown, so they say nothing about
  // the speed since then.
  pub readonly flight_end: Size = 0,
  // Packets delivered toward the next step up, outside slow start.
  credit: Size = 0,
  // The slowdowns that may yet prove mistaken, oldest first.
  pub readonly slowdowns: List<Slowdown> = [],
}
  claim @slowdowns.size <= max_remembered
  claim every slowdown in @slowdowns { slowdown.first_lost < slowdown.flight_end <= @flight_end }
  claim every later in 0..@slowdowns.size {
    every earlier in 0..later {
      @slowdowns[earlier].flight_end <= @slowdowns[later].first_lost
    }
  }

// A slowdown answers for the packets from `first_lost` up to `flight_end`. It keeps the size and
// the threshold that the window had before it.
pub data Slowdown { first_lost: Size, flight_end: Size, size: WindowSize, threshold: WindowSize }

// All that the window has to say about the speed: how many packets may be in flight, and what
// percentage of that many may be sent in one of the pacer's periods.
pub data Stride { size: WindowSize, percent: Int } where 100 <= percent <= 200

pub fn Window.new() -> Window { Window {} }

pub fn Window.is_in_slow_start(self) -> Bool { @size < @threshold }

// The pace is ahead of one window per round trip, so that the window can fill and grow.
pub fn Window.stride(self) -> Stride {
  Stride { size: @size, percent: if @is_in_slow_start() { 200 } else { 125 } }
}

// `delivered` counts the newly acknowledged packets that were sent since the latest slowdown.
pub fn Window.grow(edit self, delivered: Size, edit trace: Trace) {
  // Splitting an acknowledgment into many, or repeating it, can't speed up the growth.
  claim old @size <= @size <= old @size + delivered
  claim @has_grown(old self, delivered)
  claim identical(self, Window { ..old self, size: @size, credit: @credit })
  claim trace
    == old trace
      + if @size == old @size {
        []
      } else {
        [
          :window(
            (old self).stride(),
            @stride(),
            if old @is_in_slow_start() { :slow_start(delivered) } else { :window_delivered },
          ),
        ]
      }

  if delivered == 0 or @size == max_size { return }
  from = @stride()
  if @is_in_slow_start() {
    @size = min(@size + delivered, @threshold)
    trace.push(:window(from, @stride(), :slow_start(delivered)))
    return
  }

  @credit += delivered
  if @credit >= @size {
    @credit -= @size
    @size += 1
    trace.push(:window(from, @stride(), :window_delivered))
  }
}

// Each delivery adds one in slow start. After that, it takes a whole window of them to add one.
pub spec fn Window.has_grown(self, before: Window, delivered: Int) -> Bool {
  @threshold == before.threshold
    and if delivered == 0 or before.size == 16_384 {
      @size == before.size and @credit == before.credit
    } else if before.size < before.threshold {
      @size == min(before.size + delivered, before.threshold) and @credit == before.credit
    } else if before.credit + delivered >= before.size {
      @size == before.size + 1 and @credit == before.credit + delivered - before.size
    } else {
      @size == before.size and @credit == before.credit + delivered
    }
}

// Slows down for a lost packet and returns true, unless its flight has already caused a slowdown.
// `next_number` is the number of the next packet to be sent.
pub fn Window.on_loss(
  edit self,
  number: Size,
  cause: LossCause,
  next_number: Size,
  edit trace: Trace,
) -> ignorable Bool {
  proved require number < next_number

  claim result == (number >= old @flight_end)
  claim if number < old @flight_end {
    identical(self, old self) and trace == old trace
  } else {
    @flight_end == next_number
      and @has_recorded_slowdown(old self, number)
      and trace == old trace + [:window((old self).stride(), @stride(), :loss(number, cause))]
      and @size == if cause is :timeout { 2 } else { max(old @size / 2, 2) }
  }

  // However many timeouts an outage causes, slow start leads back to the window from before it.
  claim if result and cause is :timeout { @threshold == max(old @threshold, old @size) }

  if number < @flight_end { return false }
  from = @stride()
  if @slowdowns.size >= max_remembered { @slowdowns.remove(0) }
  @slowdowns.push(Slowdown {
    first_lost: number,
    flight_end: next_number,
    size: @size,
    threshold: @threshold,
  })

  // An outage says nothing about what the path holds, so slow start may go back to where it was.
  @threshold = if cause is :timeout { max(@threshold, @size) } else { max(@size / 2, min_size) }
  @size = if cause is :timeout { min_size } else { @threshold }
  @credit = 0
  @flight_end = next_number
  trace.push(:window(from, @stride(), :loss(number, cause)))
  true
}

// The latest slowdown is a new one for this packet's flight. The 1,023 before it are still there.
pub spec fn Window.has_recorded_slowdown(self, before: Window, first_lost: Size) -> Bool {
  @slowdowns
    == before.slowdowns[max(before.slowdowns.size - 1023, 0)..] + [
      Slowdown {
        first_lost,
        flight_end: @flight_end,
        size: before.size,
        threshold: before.threshold,
      },
    ]
}

// Slows down for a queue. Its packets are expected to arrive, so that can't show this to be a
// mistake, and undoing an earlier slowdown would take this one with it.
pub fn Window.on_delay(edit self, queue: Queue, next_number: Size, edit trace: Trace) {
  // No flight slows twice.
  proved require @flight_end <= queue.latest.packet < next_number

  claim @has_halved_for_good(old @size) and @flight_end == next_number

  from = @stride()
  @size = max(@size / 2, min_size)
  @threshold = @size
  @credit = 0
  @flight_end = next_number
  @slowdowns.clear()
  trace.push(:window(from, @stride(), :delay(queue.latest.packet, queue.latest.took, queue.base)))
}

// Slow start is over, no growth is saved up, and nothing is left that an undo could go back to.
pub spec fn Window.has_halved_for_good(self, from: Int) -> Bool {
  @size == max(from / 2, 2) and @threshold == @size and @credit == 0 and @slowdowns.is_empty()
}

// Goes back to the speed from before the latest slowdown.
pub fn Window.undo(edit self, edit trace: Trace) {
  require not @slowdowns.is_empty()

  claim old @slowdowns.last() is some(undone)
    and old @slowdowns == @slowdowns + [undone]
    and @size == max(old @size, undone.size)
    and @threshold == max(old @threshold, undone.threshold)
    and trace == old trace + [:window((old self).stride(), @stride(), :undo(undone.first_lost))]
  claim @flight_end == old @flight_end

  slowdown = @slowdowns.pop() else panic("there's a slowdown")
  from = @stride()
  @size = max(@size, slowdown.size)
  @threshold = max(@threshold, slowdown.threshold)
  trace.push(:window(from, @stride(), :undo(slowdown.first_lost)))
}

// Makes final the slowdowns up to the one that answers for this packet.
pub fn Window.confirm_loss(edit self, number: Size) {
  claim identical(self, Window { ..old self, slowdowns: @slowdowns })
  claim @slowdowns == old @slowdowns.filter(slowdown => slowdown.first_lost > number)
  claim @slowdowns.is_empty() or @slowdowns.last() == old @slowdowns.last()

  @slowdowns.retain(slowdown => slowdown.first_lost > number)
}
