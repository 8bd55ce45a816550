// Asks the built server for long listings when it has little memory.
import ./helpers/listings { Plant, check_plant }

// A development build is slower than a release, and shares the machine with other scripts. Filling
// its memory would take minutes, so this leaves that to slow/long_history.stet.
fn main() {
  for joined_count in [0, 500] {
    plant = Plant { memory: "40M", plan_count: 10_000, joined_count, is_longest: true }
    check_plant(plant, 10s, fills_memory: false)
  }
}
