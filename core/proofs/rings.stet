// The free lists as a proof sees them, apart from the bytes that hold their links.

// A node that's in no list has no class. Ranks rise along a list, so there's no ring without a
// head.
pub spec data Link { class: Int = -1, next: Int = 0, previous: Int = 0, rank: Int = 0 }

// There's a link for each word of the region, and then one for each class's head.
pub spec data Rings { first_head: Int, links: List<Link> }

pub spec fn Rings.empty(first_head: Int, class_count: Int) -> Rings {
  opaque

  claim result.first_head == first_head
  claim if first_head >= 0 and class_count >= 0 {
    result.is_valid()
      and result.links.size == first_head + class_count
      and every node in 0..result.links.size {
        result.link(node).class == max(node - first_head, -1) and result.link(node).next == node
      }
  }

  links = range_list(0, first_head + class_count).map(node => {
    Link { class: max(node - first_head, -1), next: node, previous: node }
  })

  Rings { first_head, links }
}

pub spec fn Rings.link(self, node: Int) -> Link {
  if 0 <= node < @links.size { @links[node] } else { Link {} }
}

pub spec fn Rings.has(self, node: Int) -> Bool { @link(node).class >= 0 }

pub spec fn Rings.is_valid(self) -> Bool {
  opaque

  @first_head >= 0 and every node in 0..@links.size {
    (node < @first_head or @link(node).class == node - @first_head) and @is_linked(node)
  }
}

spec fn Rings.is_linked(self, node: Int) -> Bool {
  Link { class, next, previous, rank } = @link(node)
  if @has(node) {
    @link(next).class == class
      and @link(next).previous == node
      and @link(previous).class == class
      and @link(previous).next == node
      and (node >= @first_head or previous >= @first_head or @link(previous).rank < rank)
  }
}

// What's known of a node's neighbors.
pub proof fn Rings.look_around(self, node: Int) {
  (class, next, previous) = (@link(node).class, @link(node).next, @link(node).previous)
  head = @first_head + class
  claim if @is_valid() and @first_head <= node < @links.size { node == head }
  claim if @is_valid() and @has(node) {
    @link(next).class == class
      and @link(next).previous == node
      and @link(previous).class == class
      and @link(previous).next == node
      and (next < @first_head or next == head)
      and (previous < @first_head or previous == head)
      and if node < @first_head {
        next != node and previous != node and (next != previous or next == head)
      }
  }
}

spec fn Rings.with_link(self, node: Int, link: Link) -> Rings {
  if 0 <= node < @links.size {
    Rings { ..self, links: @links.with_item_at(node, link) }
  } else {
    self
  }
}

// Makes `next` follow `node`.
spec fn Rings.joined(self, node: Int, next: Int) -> Rings {
  half = @with_link(node, Link { ..@link(node), next })
  half.with_link(next, Link { ..half.link(next), previous: node })
}

pub spec fn Rings.with_first(self, class: Int, node: Int) -> Rings {
  opaque
  spec head = @first_head + class
  spec second = @link(head).next
  claim result.first_head == @first_head and result.links.size == @links.size
  claim if @is_valid() and 0 <= node < @first_head <= head < @links.size and not @has(node) {
    result.is_valid()
      and result.link(node).class == class
      and result.link(node).next == second
      and result.link(node).previous == head
      and every other in 0..@links.size {
        (was, now) = (@link(other), result.link(other))
        other == node
          or (now.class == was.class
            and now.next == (if other == head { node } else { was.next })
            and now.previous == (if other == second { node } else { was.previous }))
      }
  }

  first = @link(@first_head + class).next
  added = @with_link(node, Link { class, rank: @link(first).rank - 1 })
  added.joined(@first_head + class, node).joined(node, first)
}

pub spec fn Rings.without(self, node: Int) -> Rings {
  opaque
  spec (next, previous) = (@link(node).next, @link(node).previous)
  claim result.first_head == @first_head and result.links.size == @links.size
  claim if @is_valid() and node < @first_head and @has(node) {
    result.is_valid() and not result.has(node) and every other in 0..@links.size {
      (was, now) = (@link(other), result.link(other))
      other == node
        or (now.class == was.class
          and now.next == (if other == previous { next } else { was.next })
          and now.previous == (if other == next { previous } else { was.previous }))
    }
  }

  @joined(@link(node).previous, @link(node).next).with_link(node, Link {})
}

// Going back from a node leads to its head.
pub proof fn Rings.is_not_empty(self, node: Int) {
  head = @first_head + @link(node).class

  require @is_valid(), @has(node), node < @first_head
  decreases @links.count(link => link.rank < @link(node).rank)

  claim head < @links.size and @link(head).next != head

  previous = @link(node).previous
  if previous < @first_head { @is_not_empty(previous) }
}
