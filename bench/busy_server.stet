// Times the load of bench/server.stet. The arguments are the regions' sizes in MiB, which are 256
// and 44 if there are none. Answers go to standard output, so that builds can be compared, and
// times go to standard error.

import ./server { Server }

const task_count = 100_000
const wake_count = 2_000_000
const round_count = 3

data NotASize {}

fn time_server(mebibytes: Int) {
  start = Clock.monotonic()
  var server = Server.new(mebibytes << 20, task_count)
  server.run(wake_count)
  Log.line("{mebibytes} MiB: {(Clock.monotonic() - start).ms()} ms")
  Console.print("{mebibytes} MiB: checksum {server.checksum}, {server.refusals} pushes refused")
  Console.print("  {server.frame_bytes()} bytes in frames, {server.pool.free_bytes()} free")
  Console.print("  {server.pool.counts}")
}

fn main() {
  var sizes = Env.args().map(argument => argument.to_int() else fail NotASize {})
  if sizes.is_empty() { sizes = [256, 44] }
  for _ in 0..round_count {
    for mebibytes in sizes { time_server(mebibytes) }
  }
}
