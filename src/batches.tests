import crc
import ./records { rack_text }

test "the seed decides the racks" {
  request = each(Request.all)
  seed = each(0, -1, 1959, Int.max_value() - 1)
  expect deal(request, seed) == deal(request, seed)
  expect deal(request, seed) != deal(request, seed + 1)
}

test "a batch has every size of rack, and wants a record from every slot" {
  racks = deal(:saddest, each(0..20))
  for size in 1..=9 {
    expect racks.any(rack => rack.size == size)
    expect racks.any(rack => Request.saddest.wanted_slot(rack) == size - 1)
  }

  expect racks.any(rack => rack.size > 3 and rack.all(record => record.is_waltz))
  expect racks.any(rack => rack.size > 3 and rack.all(record => not record.is_waltz))
}

test "dealing falls back on the sample rack when its tries run out" {
  var rng = random.new(1959)
  expect rack_text(deal_fair_rack(edit rng, each(Request.all), 0)) == "2 3w 5 1w 4"
}

// The limit on tries relies on this.
test "most racks can fill any given request" {
  request = each(Request.all)
  var rng = random.new(1959), fair = 0
  for size in 1..=max_sadness {
    for _ in 0..1000 {
      fair += Int(request.wanted_slot(deal_rack(edit rng, size)) is not none)
    }
  }

  expect fair > 6000
}

// A checksum of each request's batch, which covers every rack and their order.
fn checksums(seed: Int) -> Text {
  Request.all
    .map(request => {
      lines = deal(request, seed).map(rack => rack_text(rack)).join("\n")
      crc.crc32(0, lines).hex(8)
    })
    .join(" ")
}

// Players compare their scores by seed, so these mustn't change from one version to the next.
test checksums {
  1959            => "6c205426 b28995c2 f25c2e31 704c0ada 9e189d8a 727c9c50 bb506341 66a4b18a"
  7               => "16fbb0a5 ff6bcdf8 74ff3672 ffae24a5 eac0e450 597a984a bd0acaba 64cb9697"
  0               => "79649b3f d8295ded 5f729842 dcbec384 33a1200d 444c9e5f 88f1c3c1 956fe11c"
  -1              => "08c5b153 03798ab1 c3e61475 4add386d 9892f808 8d78b42e 3759d4b8 5acbe807"
  Int.min_value() => "ad143f92 29ed32fd 7300aa47 5eee471c 86f4b624 03e85aea 7ca0b577 d2e2b021"
  Int.max_value() => "f28c8ddd 3aef6ccc 55884e7b 1491e2bf 8222035d ce277b64 e5e1b847 42af24c2"
}
