// Compares reports with a slow model, which tries every arrangement of a few values.
import laws { Finding, Law, OrderKind, Ordering, Report }
import random
import ./helpers { numbers_in }
import ./worlds { World, nearly_lawful, worlds_of_two }

// Returns them in order of their values.
fn World.counterexamples(self, law: Law) -> List<List<Int>> {
  @small_arrangements().filter(values => @replay(law, values))
}

// Follows walks of one step, then of two and so on, until one ends where it began.
fn World.shortest_cycle_size(self) -> Int? {
  values = @values()
  var walks = values.map(a => values.map(b => a == b))
  for size in 1..=values.size {
    walks = walks.map(row => values.map(c => values.any(b => row[b] and @compare[b][c] == :less)))
    if values.any(a => walks[a][a]) { return size }
  }

  none
}

// Tries each way to go on from this start, the earliest first, until one makes a cycle of the size.
fn World.earliest_cycle_from(self, start: [Int], size: Int) -> List<Int>? {
  if start.size == size {
    return if @replay(:no_cycles, start) { copy start } else { none }
  }

  for next in @values() {
    if start.last() is some(last) and (next <= start[0] or @compare[last][next] != :less) {
      continue
    }

    if @earliest_cycle_from(start + [next], size) is some(cycle) { return cycle }
  }

  none
}

fn World.earliest_shortest_cycle(self) -> List<Int>? {
  @earliest_cycle_from([], try @shortest_cycle_size())
}

fn cycle_in(report: Report<Int>) -> List<Int>? { report.values(try report.finding(:no_cycles)) }

fn World.is_at_most(self, a: Int, b: Int) -> Bool { @compare[a][b] is :less | :tied }

// This goes by the textbook's definitions, and not by the package's laws.
fn World.kind(self) -> OrderKind {
  values = @values()
  pairs = values.flat_map(a => values.map(b => (a, b)))
  is_preorder = pairs.all(((a, b)) => {
    (a != b or @is_at_most(a, b))
      and (@compare[a][b] == :tied) == (@is_at_most(a, b) and @is_at_most(b, a))
      and (@compare[a][b] == :greater) == (not @is_at_most(a, b) and @is_at_most(b, a))
      and values.all(c => not (@is_at_most(a, b) and @is_at_most(b, c)) or @is_at_most(a, c))
  })

  if not is_preorder or pairs.any(((a, b)) => @equal[a][b] and @compare[a][b] != :tied) {
    :broken
  } else if pairs.any(((a, b)) => not @is_at_most(a, b) and not @is_at_most(b, a)) {
    :partial
  } else if pairs.any(((a, b)) => @compare[a][b] == :tied and not @equal[a][b]) {
    :weak
  } else {
    :total
  }
}

// Replays a finding from the calls that it lists, and panics if the law needs any other.
fn is_enough(finding: Finding) -> Bool {
  var equal = Map<(Int, Int), Bool>(), compare = Map<(Int, Int), Ordering>(), hash = Map<Int, u64>()
  for call in finding.calls {
    match call {
      :equal(a, b, answer) => equal[(a, b)] = answer
      :compare(a, b, answer) => compare[(a, b)] = answer
      :hash(a, answer) => hash[a] = answer
    }
  }

  finding.law.is_broken_by(
    finding.positions,
    (a, b) => equal.get((a, b)) else panic("a call of equal is missing"),
    (a, b) => compare.get((a, b)) else panic("a call of compare is missing"),
    a => hash.get(a) else panic("a call of hash is missing"),
  )
}

// The text gives the report's own counts, positions and reason. Its samples have to be their own
// positions, and its counts below a thousand, which would be written with a comma.
fn expect_faithful_report_text(report: Report<Int>) {
  paragraphs = "{report}".split_text("\n\n").map(part => part.lines())
  ending = match report.limiting_pair {
    some((a, b)) if a == b => ", since #{a} {a} ties with itself but doesn't equal itself."
    some((a, b)) if report.order == :weak =>
      ", since #{a} {a} and #{b} {b} tie without being equal."
    some((a, b)) => ", since #{a} {a} and #{b} {b} are unordered."
    none => "."
  }

  expect numbers_in(paragraphs[0][0])[..2] == [report.samples.size, report.findings.size]
  expect paragraphs[0][0].ends_with("The order is {report.order.name}{ending}")
  for at, finding in report.findings {
    lines = paragraphs[at + 1]
    expect lines[0].contains("({finding.law.name}, ")
    expect numbers_in(lines[0]) == [finding.violation_count else finding.positions.size]
    expect numbers_in(lines[1]) == report.values(finding)
  }

  if report.suspects.is_empty() { return }
  var rows: List<List<Int>> = report.suspects.first_items(5).map(suspect => {
    [suspect.position, report.samples[suspect.position], suspect.violations]
  })

  if report.suspects.size > 5 { rows.push([report.suspects.size - 5]) }
  expect paragraphs[paragraphs.size - 1][1..].map(line => numbers_in(line)) == rows
}

fn expect_report_matches_model(world: World) {
  report = world.check(world.values())
  var blame = world.values().map(_ => 0), broken = List<Law>()
  for law in Law.all.filter(law => law != :no_cycles) {
    counterexamples = world.counterexamples(law)
    violations = Set.of(counterexamples.map(values => values.sorted()))
    if violations.is_empty() { continue }
    broken.push(law)
    finding = report.finding(law) else panic("a broken law was missed")
    expect finding.violation_count == violations.size
    expect report.values(finding) == counterexamples[0]
    for violation in violations {
      for value in violation { blame[value] += 1 }
    }
  }

  cycle_size = world.shortest_cycle_size()
  if cycle_size is not none { broken.push(:no_cycles) }
  expect report.finding(:no_cycles)?.positions.size == cycle_size
  expect cycle_in(report) == world.earliest_shortest_cycle()
  expect report.findings.map(finding => finding.law) == broken
  for finding in report.findings {
    expect world.replay(finding.law, report.values(finding))
    expect Set.of(finding.positions).size == finding.positions.size
    expect finding.calls.all(call => world.gives(call)) and is_enough(finding)
  }

  expect report.order == world.kind()
  expect (report.limiting_pair is not none) == (report.order is :weak | :partial)
  if report.limiting_pair is some((a, b)) {
    expect world.compare[a][b] == if report.order == :weak { :tied } else { :unordered }
    expect not world.equal[a][b]
  }

  ranked = world.values().filter(value => blame[value] > 0).sorted_by(value => -blame[value])
  expect report.suspects.map(suspect => (Int(suspect.position), suspect.violations))
    == ranked.map(value => (value, blame[value]))
  expect report.suspects.is_empty() == report.findings.is_empty()

  met: List<OrderKind> = match world.kind() {
    _ if not broken.is_empty() => []
    :total => [:total, :weak, :partial, :broken]
    :weak => [:weak, :partial, :broken]
    :partial => [:partial, :broken]
    :broken => panic("the order is broken, but no law is")
  }

  expect OrderKind.all.filter(weakest => report.meets(weakest)) == met
  expect_faithful_report_text(report)
}

test "every world of two values matches the model" {
  for world in worlds_of_two() { expect_report_matches_model(world) }
}

test "every comparison of three different values matches the model" {
  for code in 0..1 << 12 {
    answer = List.filled_by(6, i => Ordering.all[(code >> (2 * i)) & 3])
    expect_report_matches_model(World {
      equal: [[true, false, false], [false, true, false], [false, false, true]],
      compare: [
        [:tied, answer[0], answer[1]],
        [answer[2], :tied, answer[3]],
        [answer[4], answer[5], :tied],
      ],
      hash: [0, 0, 1],
    })
  }
}

test "nearly lawful worlds match the model" {
  for seed in 0..1500 { expect_report_matches_model(nearly_lawful(u64(seed))) }
}

test "cycles in sparse comparisons match the model" (seed: u64) {
  var rng = random.new(seed)
  values = List.filled_by(14, i => i)
  var world = World {
    equal: values.map(a => values.map(b => a == b)),
    compare: values.map(_ => values.map(_ => Ordering.unordered)),
    hash: values.map(_ => 0),
  }

  // A ring through all the values, and a few shortcuts.
  var ring = copy values
  rng.shuffle(edit ring)
  for i, value in ring { world.compare[value][ring[(i + 1) % ring.size]] = :less }
  for _ in 0..rng.below(5) { world.compare[rng.below(14)][rng.below(14)] = :less }

  report = world.check(values)
  cycle = report.finding(:no_cycles) else panic("the ring wasn't found")
  expect world.replay(:no_cycles, report.values(cycle))
  expect cycle.positions.size == world.shortest_cycle_size()
  expect report.values(cycle) == world.earliest_shortest_cycle()
  expect_faithful_report_text(report)
}

test "the earliest of many cycles that are equally short is shown" (seed: u64) {
  // The values are in a ring of layers, and each is less than most of those in the next layer.
  var rng = random.new(seed)
  layer_count = 2 + rng.below(5)
  var layers = List.filled_by(3 * layer_count, i => i % layer_count)
  rng.shuffle(edit layers)
  values = List.filled_by(layers.size, i => i)
  world = World {
    equal: values.map(a => values.map(b => a == b)),
    compare: layers.map(a => layers.map(b => {
      if (a + 1) % layer_count == b and rng.below(3) > 0 { Ordering.less } else { :unordered }
    })),
    hash: values.map(_ => 0),
  }

  expect cycle_in(world.check(values)) == world.earliest_shortest_cycle()
}

test "the objections are the whole report, unless it meets the kind" {
  for seed in 0..300 {
    world = nearly_lawful(u64(seed))
    report = world.check(world.values())
    for weakest in OrderKind.all {
      expect report.objections(weakest) == if report.meets(weakest) { "" } else { "{report}" }
    }
  }
}

fn blame_by_value(report: Report<Int>) -> Map<Int, Int> {
  Map.of(report.suspects, suspect => (report.samples[suspect.position], suspect.violations))
}

test "the verdict doesn't depend on how the samples are listed" (seed: u64) {
  world = nearly_lawful(seed)
  var shuffled = world.values(), rng = random.new(seed)
  rng.shuffle(edit shuffled)
  plain = world.check(world.values())
  mixed = world.check(shuffled)
  expect mixed.order == plain.order and blame_by_value(mixed) == blame_by_value(plain)
  expect mixed.findings.map(finding => (finding.law, finding.violation_count))
    == plain.findings.map(finding => (finding.law, finding.violation_count))
  expect mixed.findings.all(finding => world.replay(finding.law, mixed.values(finding)))
}

test "an order that's called total or weak never scrambles a sort" (seed: u64) {
  world = nearly_lawful(seed)
  if world.check(world.values()).order is :partial | :broken { return }
  var sorted = world.values(), rng = random.new(seed)
  rng.shuffle(edit sorted)
  sorted.sort_with((a, b) => world.compare[a][b] == :less)
  for i, later in sorted {
    expect sorted[..i].all(earlier => world.is_at_most(earlier, later))
  }
}
