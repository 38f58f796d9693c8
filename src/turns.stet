// Limits how many reads run at once, so that they always leave the memory for a decision.
import error
import runtime
import server/http { Request }
import server/slots
import ./state { database, State }

// A decision on the largest study takes nearly this much, and so does its preview.
const bytes_per_request = 256 << 20

// This leaves time for the read itself, within a request's 30 s.
const max_wait = 20s

// The reads and one decision share half of the memory. More than one for each of the server's four
// cores would finish no sooner.
fn max_reads(memory_limit: Int?) -> Int {
  bytes = memory_limit else return 4
  (bytes / 2 / bytes_per_request - 1).clamp(1, 4)
}

// Runs `f` on the tables once it's the caller's turn. Members take turns, so one who sends many
// requests doesn't keep the others waiting behind them all.
pub fn read<T: Copy + Owned>(request: Request, f: fn(State) -> T fails error.Error) -> T {
  count = max_reads(runtime.read(:memory_limit))
  slots.run_when_free("reads", () => count, max_wait, () => database.read(request, f))
    else fail error.new(429, "Too many reads are waiting. Try again.", code: "busy")
}

// This takes no turn, so that a crowd of reads can't keep a curator from finding whom to shut out.
pub fn inviter_of(member: Str) -> Text? { database.state().inviters.get(member) }
