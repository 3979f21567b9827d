// Three shards each hold their own search results, best first. This pages through them as one
// list, looks up a rank, and divides the results between two workers.
import parallel
import unmerged { Position }

data Hit { title: Text, score: Int }
data Shard { hits: List<Hit> }

fn is_better(a: Hit, b: Hit) -> Bool { a.score > b.score }

fn shard_of(results: [(Str, Int)]) -> Shard {
  Shard { hits: results.map(((title, score)) => Hit { title, score }) }
}

fn titles(hits: [Hit]) -> Text { hits.map(hit => hit.title).join(", ") }

fn main() {
  shards = [
    shard_of([("heron", 90), ("gull", 70), ("wren", 20)]),
    shard_of([("otter", 80), ("seal", 70), ("vole", 10)]),
    shard_of([("pike", 70)]),
  ]

  // The `[..]` borrows each list. Without it, the lists would be copied.
  lists = shards.map(shard => shard.hits[..])

  for start in [0, 3, 6, 9] {
    match unmerged.page(lists, start, 3, is_better) {
      some(hits) => Console.print("from {start}: {titles(hits)}")
      none => Console.print("from {start}: past the end")
    }
  }

  if unmerged.rank_of(lists, Position { list: 2, index: 0 }, is_better) is some(rank) {
    Console.print("pike has rank {rank}")
  }

  // A total doesn't depend on the order, so the workers have nothing to merge.
  shares = unmerged.shares(lists, 2, is_better) else panic("there is at least one worker")
  totals = parallel.map(shares, share => share.parts(lists).sum(part => part.sum(hit => hit.score)))
  for worker, share in shares {
    Console.print("ranks {share.start}..{share.end} score {totals[worker]} in all")
  }
}
