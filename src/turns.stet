// Limits how many reads, decisions and uploads run at once, so that each has the memory it needs.
import error
import runtime
import system
import server/http { Request, Response, Staff }
import server/slots
import ./room
import ./state { database, Signature, State }

// A decision on the largest study takes nearly this much, and so does its preview.
const bytes_per_request = 256 << 20

// The server's own needs, such as the store's buffers and cache, and the uploads that are running.
const bytes_for_server = 160 << 20

// The bodies of all the uploads that run at once. Each takes a few times its size until it's saved.
const upload_bytes = 16 << 20

// One member's part of that, so that their slow uploads hold up nobody else's.
const upload_bytes_per_member = upload_bytes / 2

// This leaves time for the read itself, within a request's 30 s.
const max_wait = 20s

// The reads and one decision share half of the memory. More than one for each of the server's four
// cores would finish no sooner.
fn max_reads(memory_limit: Int?) -> Int {
  bytes = memory_limit else return 4
  (bytes / 2 / bytes_per_request - 1).clamp(1, 4)
}

// The server stops large requests at 3/4 of its memory. If the studies leave enough below that for
// all the reads and a decision, this needn't limit them, since the store runs one change at a time.
fn max_running(memory_limit: Int?, held: Int) -> Int {
  limit = memory_limit else return system.no_limit
  fitting = (limit / 4 * 3 - bytes_for_server - held) / bytes_per_request
  if fitting > max_reads(limit) { system.no_limit } else { max(fitting, 1) }
}

fn when_memory_is_free<T>(f: fn() -> T fails error.Error) -> T {
  limit = runtime.read(:memory_limit)
  slots.run_when_free(
    "memory",
    () => max_running(limit, room.bytes_held(database.state())),
    max_wait,
    f,
  ) else fail error.new(429, "Too many requests are waiting. Try again.", code: "busy")
}

// Saves the decision that `f` makes and signs. If memory is short, it waits for a read that's
// running, but not for those that are in the queue.
pub fn decide(
  request: Request,
  curator: Staff<Text>,
  f: fn(edit State, Signature) -> Response fails error.Error,
) -> Response {
  when_memory_is_free(() => {
    database.write(request, curator, (saved, tx) => f(edit saved, state.signature(tx)))
  })
}

// Runs `f` on the tables once it's the caller's turn. Members take turns, so one who sends many
// requests doesn't keep the others waiting behind them all.
pub fn read<T: Copy + Owned>(request: Request, f: fn(State) -> T fails error.Error) -> T {
  count = max_reads(runtime.read(:memory_limit))
  slots.run_when_free(
    "reads",
    () => count,
    max_wait,
    () => when_memory_is_free(() => database.read(request, f)),
  ) else fail error.new(429, "Too many reads are waiting. Try again.", code: "busy")
}

// Runs an upload whose body has `bytes`.
pub fn upload(member: Str, bytes: Size, run: fn() -> Response fails error.Error) -> Response {
  // So the largest body that the route allows has to fit in one member's part.
  proved require bytes <= upload_bytes_per_member

  when_it_fits("uploads by {member}", bytes, upload_bytes_per_member, () => {
    when_it_fits("uploads", bytes, upload_bytes, run)
  })
}

fn when_it_fits(
  queue: Str,
  bytes: Size,
  max_bytes: Size,
  run: fn() -> Response fails error.Error,
) -> Response {
  slots.run_when_free_by_size(queue, bytes, max_bytes, max_wait, run)
    else fail error.new(429, "Too many uploads are waiting. Try again.", code: "busy")
}

// This takes no turn, so that a crowd of reads can't keep a curator from finding whom to shut out.
pub fn inviter_of(member: Str) -> Text? { database.state().inviters.get(member) }
