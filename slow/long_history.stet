// Runs test/listing.stet as old names fill 64 MB, where each answer has to come within two seconds.
import ../test/listing { Plant, check_plant }

fn main() {
  check_plant(Plant { memory: "64M", plan_count: 1_500 }, 2s, fills_memory: true)
}
