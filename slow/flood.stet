// Has a round go on through a flood of orders with every sync taking 3 seconds, for long enough to
// rewrite the store.
import ../test/helpers/bystander { watch_bystander }

fn main() {
  if not watch_bystander("fdatasync,fsync", 3s, time: 200s, max_wait: 1s) {
    panic("strace can't be used here")
  }
}
