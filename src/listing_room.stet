// Says whether there's memory for a listing. The listener's `reserve_memory` won't do, since it
// gives out before memory is too full for a JOIN, and takes 30 seconds to say so.
import runtime
import serving
import server/config

const small_listing = 32 << 10  // The runtime lets any connection have this much.
const share_of_limit = 16       // Together, listings may hold one part in this many.

// The memory of one listing, until it has been sent or its connection has ended.
pub unique type Room { bytes: Int } cleanup Listings.release(bytes)

// A listing always fits while a JOIN does, unless other listings are in its way.
pub fn find(bytes: Int) -> Room? {
  if bytes > small_listing and runtime.read(:memory_limit) is some(limit) {
    if Listings.held() > 0 and Listings.held() + bytes > limit / share_of_limit { return none }
    if not config.has_memory_for_growth()
        and runtime.read(:memory) is some(used)
        and bytes > serving.may_hold(used, limit) {
      return none
    }
  }

  Listings.hold(bytes)
}

shared port Listings = Total { held, hold, release }
default Listings = Total {}

type Total { bytes: Int = 0 }

fn Total.held(self) -> Int { @bytes }

fn Total.hold(edit self, bytes: Int) -> Room {
  @bytes += bytes
  Room { bytes }
}

fn Total.release(edit self, bytes: Int) { @bytes -= bytes }
