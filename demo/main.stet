// Fills a small heap, frees some of it, and draws the region as requests reuse and merge blocks.
import parkheap { ParkHeap }

// Each character is 48 bytes: # is live, p is parked and . is free.
fn show(title: Str, heap: ParkHeap) {
  var map = ""
  for block in heap.list_blocks() {
    mark = match block.state {
      :live => "#"
      :parked => "p"
      :free => "."
    }

    map.add(mark.repeat((block.address + block.size) / 48 - block.address / 48))
  }

  Console.print("{title}\n  {map}\n  {heap.usage}\n")
}

fn main() {
  var heap = ParkHeap.new(4096)
  greeting = heap.allocate(5)
  heap.bytes(greeting).copy_from("hello")
  records = List.filled_by(28, _ => heap.allocate(88))
  show("A greeting and 28 records:", heap)

  for record in records[2..14] + records[20..23] { heap.free(record) }
  show("Freed records are parked:", heap)

  _ = heap.allocate(88)
  show("A new record takes the last one that was parked:", heap)

  _ = heap.allocate(700, alignment: 256)
  show("No free block holds 700 bytes, so the parked ones are merged:", heap)

  heap.free(greeting)
  heap.free(greeting) catch e { Console.print("Freeing twice: {e}") }
  _ = heap.allocate(2000) catch e { Console.print("Asking for too much: {e}") }

  Console.print("\n{heap.reuses} reused, {heap.searches} searched for, {heap.refusals} refused")
  for merge in heap.merges.recent() { Console.print("{merge}") }
}
