// Times a service's requests against forty lists of uneven length, held once as numbers and once as
// records. It prints a checksum of the answers, so that two builds can be compared, and logs times.
//
// Its arguments are the number of distinct scores, which sets how many ties there are, and how many
// times to repeat the requests.
import random
import unmerged { Position }

const list_count = 40

data Hit { score: Int, id: Int, title: Text }

// From 10,000 items to 2,000,000, and about twenty million in all.
fn list_size(number: Int) -> Int {
  size = 10_000.0 * F64(200).pow((F64(number) / F64(list_count - 1)).pow(0.71))
  size.round().to_int() else panic("the size is finite")
}

// Each list covers a different stretch of the scores, and they all overlap in the middle.
fn sorted_scores(size: Int, score_count: Int, edit rng: random.Rng) -> List<Int> {
  low = rng.below(score_count / 4 + 1)
  high = score_count - rng.below(score_count / 4 + 1)
  var scores = List.filled_by(size, _ => low + rng.below(high - low))
  scores.sort_by_int(score => score)
  scores
}

fn mixed(checksum: Int, n: Int) -> Int { checksum *% 31 +% n }

fn timed(what: Str, count: Int, request: fn(Int) -> Int) {
  start = Clock.monotonic()
  var checksum = 0
  for number in 0..count { checksum = mixed(checksum, request(number)) }
  Log.line("{what}: {(Clock.monotonic() - start).ms()} ms")
  Console.print("{what}: {checksum}")
}

fn digest_all<T>(items: [T], digest: fn(T) -> Int) -> Int {
  var checksum = 0
  for item in items { checksum = mixed(checksum, digest(item)) }
  checksum
}

fn serve<T: Copy>(
  kind: Str,
  lists: [[T]],
  edit rng: random.Rng,
  before: fn(T, T) -> Bool,
  digest: fn(T) -> Int,
) {
  total = unmerged.total_size(lists)
  timed("{kind}, pages", 50_000, _ => {
    page = unmerged.page(lists, rng.below(total), 100, before) else panic("it's in range")
    digest_all(page, digest)
  })

  timed("{kind}, cuts", 10_000, _ => {
    cuts = unmerged.cuts_at(lists, rng.below(total), before) else panic("it's in range")
    digest_all(cuts, cut => cut)
  })

  timed("{kind}, items", 10_000, _ => {
    digest(unmerged.item_at(lists, rng.below(total), before) else panic("it's in range"))
  })

  timed("{kind}, ranks by position", 10_000, _ => {
    list = rng.below(lists.size)
    at = Position { list, index: rng.below(lists[list].size) }
    unmerged.rank_of(lists, at, before) else panic("it's in range")
  })

  timed("{kind}, ranks by value", 10_000, _ => {
    items = lists[rng.below(lists.size)]
    unmerged.rank_of_value(lists, items[rng.below(items.size)], before)
  })

  timed("{kind}, divisions", 200, _ => {
    shares = unmerged.shares(lists, 64, before) else panic("there are shares")
    digest_all(shares, share => digest_all(share.end_cuts, cut => cut))
  })

  shares = unmerged.shares(lists, 64, before) else panic("there are shares")
  timed("{kind}, slices", shares.size, number => {
    share = shares[number]
    items = unmerged.slice(lists, share.start, share.end, before) else panic("it's in range")
    digest_all(items, digest)
  })
}

fn main() {
  args = Env.args()
  score_count = args.get(0)?.to_int() else 1_000_000
  repeats = args.get(1)?.to_int() else 3

  var rng = random.new(1), sizes = List.filled_by(list_count, list_size)
  rng.shuffle(edit sizes)
  numbers = sizes.map(size => sorted_scores(size, score_count, edit rng))
  records = numbers.map(scores => {
    List.filled_by(scores.size, id => Hit { score: scores[id], id, title: "result number {id}" })
  })

  Console.print("{sizes.sum()} items")
  start = Clock.monotonic()
  for _ in 0..repeats {
    serve("numbers", unmerged.borrow_all(numbers), edit rng, (a, b) => a < b, n => n)
    serve(
      "records",
      unmerged.borrow_all(records),
      edit rng,
      (a, b) => a.score < b.score,
      hit => { hit.id + hit.title.size },
    )
  }

  Log.line("all requests: {(Clock.monotonic() - start).ms()} ms")
}
