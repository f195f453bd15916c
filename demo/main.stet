// A chat server's life in brief. A hundred thousand connections each wait in a coroutine, a few of
// them get messages, and the quiet ones are packed.

import stacks { Frame, Stacks, Task }

const connection_count = 100_000
const region_size = 32 << 20
const connection_kind: stacks.Kind = 1

// The session frame holds the user's number, and then a count of messages.
data Connection { task: Task, session: Frame }

const user_field = 0
const messages_field = 4

fn connect(edit pool: Stacks, user: u32) -> Connection {
  task = pool.spawn(connection_kind)
  session = pool.push(task, 60)
  pool.bytes(task, session).fill(0)  // A new frame isn't cleared for you.
  pool.bytes(task, session).store_le32(user_field, user)

  // A call that shakes hands, and returns.
  _ = pool.push(task, 156)
  pool.pop(task)

  pool.sleep(task)
  Connection { task, session }
}

fn receive(edit pool: Stacks, connection: Connection) {
  Connection { task, session } = connection
  pool.wake(task)

  // A call that parses the message. Its frame doesn't fit in the first segment.
  _ = pool.push(task, 400)
  pool.pop(task)

  edit locals = pool.bytes(task, session)
  locals.store_le32(messages_field, locals.load_le32(messages_field) + 1)
  pool.sleep(task)
}

fn bytes_each(pool: Stacks) -> Int { (region_size - pool.free_bytes()) / connection_count }

fn main() {
  var pool = Stacks.new(region_size)
  connections = List.filled_by(connection_count, user => connect(edit pool, u32(user)))
  Console.print("{connections.size} connections are asleep, in {bytes_each(pool)} bytes each")
  Console.print("Their kind has learned to start with {pool.starting_room(connection_kind)} bytes")

  pool.advance_clock(60)
  before = pool.counts.segments_allocated
  for message in 0..5000 { receive(edit pool, connections[1000 + message % 5]) }
  Console.print(
    "5000 messages for 5 users allocated {pool.counts.segments_allocated - before} segments"
  )

  packed = pool.pack_long_sleepers(60)
  Console.print("{packed} quiet ones are packed, into {bytes_each(pool)} bytes each")

  quiet = connections[77_777]
  receive(edit pool, quiet)
  locals = pool.bytes(quiet.task, quiet.session)
  (user, messages) = (locals.load_le32(user_field), locals.load_le32(messages_field))
  Console.print("User {user} wakes with the same frame, for message {messages}")

  for connection in connections { pool.finish(connection.task) }
}
