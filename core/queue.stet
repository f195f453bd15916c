// A first-in, first-out queue of slot indexes, from which any one can be removed in constant time.

// The links form a ring through node 0, which stands for the queue's ends. Index i is node i + 1,
// and a node that isn't in the queue links to itself.
type Link { previous: u32, next: u32 }

pub type Queue { links: List<Link> }

pub fn Queue.new() -> Queue { Queue { links: [alone(0)] } }

// Makes room for one more index, so that no other method has to allocate.
pub fn Queue.add_slot(edit self) { @links.push(alone(u32(@links.size))) }

pub fn Queue.first(self) -> u32? {
  node = @links[0].next
  if node == 0 { none } else { node - 1 }
}

pub fn Queue.has(self, index: u32) -> Bool { @links[index + 1].next != index + 1 }

// An index that's in the queue already keeps its place.
pub fn Queue.add(edit self, index: u32) {
  if @has(index) { return }

  node = index + 1
  last = replace(edit @links[0].previous, node)
  @links[last].next = node
  @links[node] = Link { previous: last, next: 0 }
}

// Does nothing if the index isn't in the queue.
pub fn Queue.remove(edit self, index: u32) {
  link = replace(edit @links[index + 1], alone(index + 1))
  @links[link.previous].next = link.next
  @links[link.next].previous = link.previous
}

fn alone(node: u32) -> Link { Link { previous: node, next: node } }
