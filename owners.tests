import random

import ./workloads { random_span }

// The owners of each record in the span, which should never be more than one.
fn Owners.listed(self, span: Span) -> List<List<Size>> {
  var listed = List<List<Size>>.filled(span.size(), [])
  @each_owned_span(span, (piece, owner) => {
    for record in piece.start..piece.end { listed[record - span.start].push(owner) }
  })

  listed
}

test "owners agree with a plain list of each record's owner" (seed: u64) {
  var rng = random.new(seed)
  record_count = [1, 63, 64, 65, 128, 200, 1100][rng.below(7)]
  var owners = Owners(record_count), model = List<List<Size>>.filled(record_count, [])
  for _ in 0..40 {
    span = random_span(edit rng, record_count)
    owner = 1 + rng.below(4)
    edit modeled = model[span.start..span.end]
    match rng.below(6) {
      0 => {
        owners.release(span)
        for edit listed in modeled { listed.clear() }
      }
      1 => {
        owners.reassign(span, owner)
        for edit listed in modeled { listed.fill(owner) }
      }
      2 => for at, edit listed in modeled {
        owners.release_one(span.start + at)
        listed.clear()
      }
      3 => for at, edit listed in modeled {
        owners.assign_one(span.start + at, owner + at % 3)
        listed = [owner + at % 3]
      }
      else => {
        owners.assign(span, owner)
        for edit listed in modeled { listed = [owner] }
      }
    }

    expect owners.listed(Span(0, record_count)) == model

    probe = random_span(edit rng, record_count)
    expect owners.listed(probe) == model[probe.start..probe.end]
    var found = List<Size>()
    owners.list_owners(probe, edit found)
    expect Set.of(found.filter(each => each != nobody))
      == Set.of(model[probe.start..probe.end].flatten())

    (first, second) = (rng.below(record_count), rng.below(record_count))
    expect owners.owner_of(first) == (model[first].first() else nobody)
    common = owners.common_owner(first, second)
    expect common == nobody or (model[first] == [common] and model[second] == [common])
  }
}

test "a page with one owner lists it once, however many owners it had before" {
  var owners = Owners(page_size), found = List<Size>()
  for record in 0..page_size { owners.assign(Span.single(record), 1 + record) }
  owners.reassign(Span(0, page_size), 7)
  owners.list_owners(Span(0, page_size), edit found)
  expect found == [7]
}
