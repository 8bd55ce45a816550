// Asks for listings as old names fill 64 MB, where each answer has to come within two seconds.
import ../test/helpers/listings { Plant, check_plant }

fn main() {
  plants = [
    Plant { memory: "64M", plan_count: 1_500 },
    Plant { memory: "64M", plan_count: 10_000, is_longest: true },
    Plant { memory: "64M", plan_count: 10_000, joined_count: 900, is_longest: true },
    Plant { memory: "64M", plan_count: 1_500, joined_count: 1_500, is_longest: true },
  ]
  for plant in plants { check_plant(plant, 2s, fills_memory: true) }
}
