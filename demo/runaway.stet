// Stops a task that recurses without end, prints its backtrace, and returns it to its handler.

import stacks { StackOverflow, Stacks, Task }

// Here a frame holds just the name of its function.
fn enter(edit pool: Stacks, task: Task, name: Str) {
  frame = pool.push(task, name.size)
  pool.bytes(task, frame).copy_from(name)
}

fn recurse(edit pool: Stacks, task: Task) {
  loop {
    enter(edit pool, task, "parse")
    enter(edit pool, task, "expand")
  }
}

fn print_backtrace(pool: Stacks, task: Task, most: Int) {
  var shown = 0
  for visit in pool.walk(task) {
    if shown == most { break }
    Console.print("  in {visit.bytes.utf8_lossy()}, at {visit.frame.offset}")
    shown += 1
  }
}

fn main() {
  var pool = Stacks.new(1 << 20)
  task = pool.spawn()
  pool.set_limit(task, 4096)
  enter(edit pool, task, "handler")
  handler_depth = pool.depth(task)

  recurse(edit pool, task) catch StackOverflow(overflow) {
    Console.print("Stopped: {overflow}")
    print_backtrace(pool, task, 3)
    pool.unwind(task, handler_depth)
  }

  enter(edit pool, task, "apologize")
  Console.print("Carrying on:")
  print_backtrace(pool, task, 3)
  pool.finish(task)
}
