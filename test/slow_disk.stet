// Has a round go on through a flood of orders, while the store's rewrites wait for the disk.
import io
import ./helpers/bystander { watch_bystander }

// The store calls fsync only to rewrite its files. Slowing just that gets it there in seconds.
fn main() {
  if not watch_bystander("fsync", 10s, time: 25s, max_wait: 5s) {
    io.save("{Env.get("SKIP_FILE") else panic("SKIP_FILE isn't set")}", "strace can't be used here")
  }
}
