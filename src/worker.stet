// Runs the worker's tasks. A reader and a ticker feed the matcher, which feeds a writer. The queues
// between them are short, so a slow consumer slows the reading and doesn't fill the memory.
import io
import parallel
import queue { Queue }
import streams
import system
import tasks
import ./events { Event }
import ./feed
import ./fleet { Fleet }
import ./output
import ./setup { Setup }
import ./thinning { Load, Policy }

const queue_size = 16

type Input = lines(List<List<u8>>) | tick

shared port Inbox = Queue<Input> { handle }
shared port Outbox = Queue<Text> { handle }

fn inbox(take request: queue.Request<Input>) -> queue.Response<Input> { Inbox.handle(request) }
fn outbox(take request: queue.Request<Text>) -> queue.Response<Text> { Outbox.handle(request) }

// Works until the feed ends or the task is canceled, and then prints all that's pending. It does
// that before it fails for a feed that can't be read, too.
pub fn run(setup: Setup, policy: Policy, feed_path: Path?) {
  with Inbox = Queue<Input>.new(queue_size), Outbox = Queue<Text>.new(queue_size) {
    (_, read_error, _) = tasks.all(
      () => tasks.uncanceled(forever, () => match_inputs(setup, policy)),
      () => gather_inputs(feed_path),
      () => tasks.uncanceled(forever, write_outputs),
    )
    if read_error is some(e) { fail e }
  }
}

fn gather_inputs(feed_path: Path?) -> io.Error? {
  error = tasks.cancel_when(
    () => {
      read_lines(feed_path) catch e {
        return if e.reason is :canceled { none } else { e }
      }

      none
    },
    () => {
      // A tick is dropped if the inbox is full, since the feed isn't silent then.
      while tasks.sleep(1s) is :woke { _ = queue.try_put(inbox, :tick) }
    },
  )

  queue.close(inbox)
  error
}

fn read_lines(feed_path: Path?) {
  var source = io.reader_or_stdin(feed_path), splitter = streams.LineReader.new(system.no_limit)
  loop {
    next = source.next()
    has_ended = next is none
    var chunk: List<u8> = next else [], lines = List<List<u8>>()
    while splitter.next_from_buffer(edit chunk, has_ended) catch _ {
      panic("lines have no limit")
    } {
      lines.push(splitter.line())
    }

    // Lines that have been read are matched even after a request to stop.
    is_queued = tasks.uncanceled(forever, () => queue.put(inbox, :lines(lines)))
    if has_ended or not is_queued or tasks.is_canceled() { return }
  }
}

fn match_inputs(setup: Setup, policy: Policy) {
  var fleet = Fleet(setup), load = Load.new(), idle_since = Clock.monotonic()
  while queue.pop(inbox) is :ok(input) {
    started = Clock.monotonic()
    events = match input {
      :lines(lines) => {
        now = Clock.now()
        entries = parallel.map(lines, line => feed.parse_line(line, now))
        fleet.add(setup, entries, policy.should_thin(load))
      }
      :tick => fleet.tick(setup)
    }

    if not send(setup, events) { return queue.close(inbox) }

    // Waiting for a slow consumer counts as work, since thinning gives it less to read.
    finished = Clock.monotonic()
    load.record(waited: started - idle_since, worked: finished - started)
    idle_since = finished
  }

  _ = send(setup, fleet.finish(setup))
  queue.close(outbox)
}

// Returns false if the writer has failed.
fn send(setup: Setup, events: [Event]) -> Bool {
  if events.is_empty() { return true }
  queue.put(outbox, parallel.map(events, event => output.line_for(setup, event)).join(""))
}

fn write_outputs() {
  while queue.pop(outbox) is :ok(text) {
    io.write_stdout(text) catch e {
      queue.close(outbox)
      fail e
    }
  }
}
