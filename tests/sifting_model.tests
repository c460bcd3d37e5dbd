// Compares sifting with a slow model, which lists every conflict and goes by the rules word for
// word.
import laws { Law, OrderKind, SetAside, Sifting, SiftingLaw }
import random
import ./helpers { numbers_in }
import ./worlds { World, crowded, nearly_lawful, tangled, worlds_of_two }

fn laws_needed(weakest: OrderKind) -> List<SiftingLaw> {
  var needed = Law.all.map(law => SiftingLaw.checked(law))
  if weakest == :weak { needed += [:all_ordered] }
  if weakest == :total { needed += [:all_ordered, :ties_equal] }
  needed
}

data Break { law: SiftingLaw, values: List<Int> }

// Returns every counterexample of up to three values, by law and then with the earliest first. The
// cycles are among them, so that a reason would be one if it ever had to be.
fn breaks_in(world: World, weakest: OrderKind) -> List<Break> {
  candidates = world.small_arrangements()
  laws_needed(weakest).flat_map(law => {
    candidates
      .filter(values => world.replay_sifting_law(law, values))
      .map(values => Break { law, values })
  })
}

fn Break.is_among(self, samples: [Int]) -> Bool { @values.all(value => samples.has(value)) }

// Returns the samples that stay aside, in the order in which they were set aside. A trusted one is
// only chosen once every other is aside, even those that were in no conflict.
fn model_aside(samples: [Int], breaks: [Break], trusted: [Int]) -> List<Int> {
  counted = breaks.filter(each => each.law != :checked(:no_cycles))
  conflicts = Set.of(counted.map(each => Break { ..each, values: each.values.sorted() })).keys()
  var kept = copy samples, aside = List<Int>()
  loop {
    left = conflicts.filter(conflict => conflict.is_among(kept))
    if left.is_empty() { break }
    ranked = kept.sorted_by(sample => (left.count(conflict => conflict.values.has(sample)), sample))
    worst = ranked.last_where(sample => not trusted.has(sample)) else ranked[ranked.size - 1]
    kept.retain(sample => sample != worst)
    aside.push(worst)
  }

  for sample in aside.reversed() {
    if not conflicts.any(conflict => conflict.is_among(kept + [sample])) { kept.push(sample) }
  }

  aside.filter(sample => not kept.has(sample))
}

// The numbers on each line of a list of these samples.
fn rows_for(group: [SetAside]) -> List<List<Int>> {
  var rows: List<List<Int>> = group.first_items(5).map(sample => [sample.position, sample.position])
  if group.size > 5 { rows.push([group.size - 5]) }
  rows
}

// The text gives the sifting's own counts, positions and reasons, and then any trusted samples that
// are aside. Its samples have to be their own positions.
fn expect_faithful_sifting_text(sifting: Sifting<Int>, trusted: [Int]) {
  paragraphs = "{sifting}".split_text("\n\n").map(part => part.lines())
  expect numbers_in(paragraphs[0][0]) == [sifting.set_aside.size, sifting.samples.size]
  expect paragraphs[0][0].ends_with(" is {sifting.order.name}.")
  groups = laws_needed(:total)
    .map(law => sifting.set_aside.filter(sample => sample.reason.law == law))
    .filter(group => not group.is_empty())
  lost = sifting.set_aside.filter(sample => trusted.has(sample.position))
  expect paragraphs.size == 1 + groups.size + Int(not lost.is_empty())
  for at, group in groups {
    lines = paragraphs[at + 1]
    reason = group[0].reason
    var rows = rows_for(group)
    rows.push(sifting.values(reason))
    expect lines[0].ends_with("({reason.law.name()}, {group.size} set aside).")
    expect lines[1..1 + rows.size].map(line => numbers_in(line)) == rows
    expect lines.size == 1 + rows.size + reason.calls.size
  }

  if lost.is_empty() { return }
  ending = paragraphs[paragraphs.size - 1]
  expect ending[0] == "Trusted, but set aside:"
  expect ending[1..].map(line => numbers_in(line)) == rows_for(lost)
}

fn expect_sifting_matches_model(world: World, weakest: OrderKind, trusting: [Int]? = none) {
  sifting = world.sift(weakest, trusting)
  trusted = trusting else []
  breaks = breaks_in(world, weakest)
  aside = model_aside(world.values(), breaks, trusted)
  kept = world.values().filter(sample => not aside.has(sample))
  expect sifting.set_aside.map(sample => sifting.value(sample)) == aside
  expect sifting.kept_values() == kept
  expect sifting.trusted_aside.map(position => Int(position))
    == aside.filter(sample => trusted.has(sample))
  kept_trusted = kept.filter(sample => trusted.has(sample))
  for sample in sifting.set_aside {
    reason = sample.reason
    others = if trusted.has(sample.position) { kept_trusted } else { kept }
    expect Break { law: reason.law, values: sifting.values(reason) } == breaks.first_where(each => {
      each.values.has(sample.position) and each.is_among(others + [sample.position])
    })

    expect reason.calls.all(call => world.gives(call))
  }

  expect_faithful_sifting_text(sifting, trusted)

  // These ask the check, and not the model.
  rest = world.check(kept)
  expect rest.meets(weakest) and sifting.order == rest.order
  expect aside.all(sample => not world.check(kept + [sample]).meets(weakest))
  expect aside.is_empty() == world.check(world.values()).meets(weakest)

  // A trusted sample that's aside couldn't be kept even if all the untrusted ones were gone.
  for sample in aside.filter(sample => trusted.has(sample)) {
    expect not world.check(kept_trusted + [sample]).meets(weakest)
  }
}

test "sifting every world of two values matches the model" {
  weakest = each<OrderKind>(:total, :weak, :partial)
  for world in worlds_of_two() { expect_sifting_matches_model(world, weakest) }
}

test "sifting nearly lawful worlds matches the model" {
  weakest = each(OrderKind.all)
  for seed in 0..400 {
    expect_sifting_matches_model(nearly_lawful(u64(seed)), weakest)
  }
}

test "sifting tangled worlds matches the model" {
  weakest = each(OrderKind.all)
  for seed in 0..300 { expect_sifting_matches_model(tangled(u64(seed)), weakest) }
}

test "sifting crowded worlds matches the model" {
  weakest = each<OrderKind>(:total, :weak)
  for seed in 0..1000 { expect_sifting_matches_model(crowded(u64(seed)), weakest) }
}

fn worlds_from(seed: u64) -> List<World> { [nearly_lawful(seed), tangled(seed), crowded(seed)] }

test "sifting with some samples trusted matches the model" {
  weakest = each<OrderKind>(:total, :weak, :partial)
  percent_trusted = each(20, 50, 80)
  var rng = random.new(u64(percent_trusted))
  for seed in 0..100 {
    for world in worlds_from(u64(seed)) {
      trusted = world.values().filter(_ => rng.below(100) < percent_trusted)
      expect_sifting_matches_model(world, weakest, trusted)
    }
  }
}

test "trusting no sample is the same as saying nothing, and trusting all only tells of those aside" {
  weakest = each(OrderKind.all)
  for seed in 0..300 {
    for world in worlds_from(u64(seed)) {
      plain = world.sift(weakest)
      expect world.sift(weakest, []) == plain
      trusting = world.sift(weakest, world.values())
      expect trusting.samples == plain.samples and trusting.order == plain.order
      expect trusting.kept == plain.kept and trusting.set_aside == plain.set_aside
      expect trusting.trusted_aside == plain.set_aside.map(sample => sample.position)
      expect "{trusting}".cut_text("\n\nTrusted, but set aside:\n").0 == "{plain}"
    }
  }
}
