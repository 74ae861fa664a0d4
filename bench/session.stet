// Times a browser engine's long session. Each page load builds a tree of objects, walks it, makes
// short-lived objects, replaces part of the tree, closes the oldest page and asks for the report.
//
// Trees are built in document order, as a parser would. The argument `nearby` or `scattered` gives
// them another shape.

import layoutheap { Address, GroupId, Heap, TypeId, TypeSpec }
import random

const type_count = 10_000
const common_type_count = 50
const page_loads = 40
const open_pages = 4
const tree_size = 500_000
const short_lived_count = 1_000_000
const replacement_count = 100_000
const max_depth = 24

// A new object hangs from one of the last `reach` links that are still open.
table Shape | reach: Int {
  in_order  | 1
  nearby    | 64
  scattered | 1 << 30
}

// An object's first word is the number of its class. `fields` lists its other words of data.
type Class { id: TypeId, group: GroupId, links: List<Int>, fields: List<Int> }

// A link of one of a tree's nodes.
type Edge { node: u32, word: u16, depth: u16 }

type Node { address: Address, class: u32, parent: Edge? }
type Object { address: Address, group: GroupId }

type Engine { heap: Heap, classes: List<Class> = [], rng: random.Rng, shape: Shape }

fn Engine.register_class(edit self) {
  number = @classes.size
  words = if number >= common_type_count and number % 250 == 0 {
    128 + @rng.below(8192 - 127)
  } else if @rng.below(10) == 0 {
    17 + @rng.below(48)
  } else {
    2 + @rng.below(15)
  }

  var links = List<Int>(), fields = List<Int>()
  for word in 1..words {
    if @rng.below(3 * (words - 1)) < words { links.push(word) } else { fields.push(word) }
  }

  is_private = @rng.below(50) == 0
  id = @heap.register(TypeSpec { name: "Type{number}", size: 8 * words, links, is_private })
  @classes.push(Class { id, group: @heap.group_of(id), links, fields })
}

// Returns the classes of a page's objects, to be repeated as needed. Each page favors different
// common ones.
fn Engine.choose_mix(edit self) -> List<u32> {
  var common = List<Int>()
  for class in 0..common_type_count { common.grow_by(1 + @rng.below(10), class) }

  List.filled_by(1 << 17, _ => {
    u32(if @rng.below(100) == 0 { @rng.below(type_count) } else { common[@rng.below(common.size)] })
  })
}

fn Engine.create(edit self, number: u32, seed: u64) -> Address {
  class = @classes[number]
  address = @heap.allocate(class.id)
  @heap.write_data(address, 0, number)
  for word in class.fields { @heap.write_data(address, word, seed + u64(word)) }
  address
}

fn Engine.build_tree(edit self, mix: [u32]) -> List<Node> {
  var nodes = List<Node>(), open = List<Edge>()
  nodes.reserve(tree_size)
  for at in 0..tree_size {
    // The tree couldn't go on if its last open link led to a leaf.
    var class = mix[at % mix.size]
    while open.size <= 1 and @classes[class].links.is_empty() { class = (class + 1) % type_count }

    address = @create(class, u64(at))
    var parent: Edge? = none
    if at > 0 {
      edge = open.swap_remove(open.size - 1 - @rng.below(min(open.size, @shape.reach)))
      @heap.write_link(nodes[edge.node].address, edge.word, address)
      parent = edge
    }

    depth = if @shape is :in_order { (parent?.depth else 0) + 1 } else { 0 }
    if depth < max_depth or open.is_empty() {
      for word in @classes[class].links {
        open.push(Edge { node: u32(at), word: u16(word), depth })
      }
    }

    nodes.push(Node { address, class, parent })
  }

  nodes
}

fn Engine.walk(self, root: Address) -> u64 {
  var total: u64 = 0, pending: List<Address> = [root]
  while pending.pop() is some(address) {
    class = @classes[Int(@heap.read_data(address, 0))]
    for word in class.fields.first_items(2) { total +%= @heap.read_data(address, word) }
    for word in class.links {
      if @heap.read_link(address, word) is some(child) { pending.push(child) }
    }
  }

  total
}

// Each object lives until 16 more have been made.
fn Engine.churn(edit self, mix: [u32]) {
  var recent = List<Object>()
  for at in 0..short_lived_count {
    class = @classes[mix[at % mix.size]]
    object = Object { address: @heap.allocate(class.id), group: class.group }
    if at < 16 {
      recent.push(object)
    } else {
      oldest = replace(edit recent[at % 16], object)
      @heap.free(oldest.address, oldest.group)
    }
  }

  for object in recent { @heap.free(object.address, object.group) }
}

fn Engine.replace_nodes(edit self, edit nodes: List<Node>) {
  for round in 0..replacement_count {
    at = @rng.below(nodes.size)
    node = nodes[at]
    address = @create(node.class, u64(round))
    class = @classes[node.class]
    for word in class.links {
      @heap.write_link(address, word, @heap.read_link(node.address, word))
    }

    if node.parent is some(edge) {
      @heap.write_link(nodes[edge.node].address, edge.word, address)
    }

    @heap.free(node.address, class.group)
    nodes[at].address = address
  }
}

fn Engine.close(edit self, nodes: [Node]) {
  for node in nodes { @heap.free(node.address, @classes[node.class].group) }
}

type Stopwatch { last: MonotonicTime, totals: Map<Text, Duration> = Map() }

fn Stopwatch.lap(edit self, name: Str) {
  now = Clock.monotonic()
  edit total = @totals.get_or_insert(name, 0ms)
  total = total + (now - @last)
  @last = now
}

fn main() {
  shape = Shape.all.first_where(each_shape => Env.args().any(arg => arg == each_shape.name))
    else :in_order
  start = Clock.monotonic()
  var watch = Stopwatch { last: start }
  var engine = Engine { heap: Heap.new(pages: 1 << 18), rng: random.new(1), shape }
  for _ in 0..type_count { engine.register_class() }
  watch.lap("register")

  var pages = Deque<List<Node>>(), checksum: u64 = 0
  for load in 1..=page_loads {
    mix = engine.choose_mix()
    var nodes = engine.build_tree(mix)
    watch.lap("build")
    for _ in 0..3 { checksum +%= engine.walk(nodes[0].address) }
    watch.lap("walk")
    engine.churn(mix)
    watch.lap("short-lived")
    engine.replace_nodes(edit nodes)
    watch.lap("replace")

    for node in nodes.last_items(1000) { checksum = checksum *% 31 +% u64(node.address.offset()) }
    pages.push_back(nodes)
    if pages.size > open_pages and pages.pop_front() is some(oldest) { engine.close(oldest) }
    watch.lap("close")

    report = engine.heap.report()
    Console.print(
      "Page {load}: checksum {checksum.hex(16)}, {report.held_bytes / 1024} KiB held, "
        + "{report.cost_bytes() / 1024} for separation, "
        + "{report.rare_cost_bytes() / 1024} for rare types"
    )
    watch.lap("report")
  }

  for name, total in watch.totals { Log.line("{name}: {total.ms()} ms") }
  Log.line("total: {(Clock.monotonic() - start).ms()} ms")
}
