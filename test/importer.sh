#!/bin/sh
# A program that imports the package proves its claims again, for its own types and functions. This
# checks that they go through there too, so that they can't hold up a user's release.
set -e
package=$PWD
user=$(mktemp -d)
trap 'rm -rf "$user"' EXIT

stet new "$user" tool empty
cd "$user"
stet add "$package" local/laws
cat > src/main.stet <<'END'
import local/laws { Ordering }

fn main() {
  floats = laws.check([0.0, -0.0, 0.0 / 0.0], (a, b) => a == b, Ordering.of, x => x.bits())

  // A `show` needn't be pure.
  Console.print(floats.describe(x => {
    Log.line("showing {x}")
    "{x}"
  }))

  words: List<Text> = ["car", "cart"]
  prefixes = laws.check(words, (a, b) => a.starts_with(b), (_, _) => :tied, _ => 0)
  Console.print(prefixes.objections(:weak))

  sifting = laws.sift([0.0, -0.0, 0.0 / 0.0], (a, b) => a == b, Ordering.of, x => x.bits(), :weak)
  Console.print("{sifting} {sifting.kept_values()}")
  for sample in sifting.set_aside {
    values = sifting.values(sample.reason)
    is_broken = sample.reason.law.is_broken_by(values, (a, b) => a == b, Ordering.of, x => x.bits())
    Console.print("{sifting.value(sample)} {is_broken}")
  }

  Console.print(sifting.describe(x => {
    Log.line("showing {x}")
    "{x}"
  }))

  trusting = laws.sift(words, (a, b) => a == b, (_, _) => :tied, _ => 0, :total, a => a.has('t'))
  Console.print("{trusting}")
}
END
stet prove
