# For scripts that try a user's program. This leaves them in a new project that has the package.

package=$PWD
work=$(mktemp -d)
trap 'rm -rf "$work"' EXIT
cd "$work"
stet new user tool empty
cd user
rm -f src/*.tests
stet add "$package" sim/reversible

# Takes the declarations of a State with a field n. The program has one claim of its own, so its
# release has to prove the claims of `Cells` and `ListItem` for every type in that State.
expect_release() {
  cat > src/main.stet <<END
import sim/reversible { Procedure, Tape, add, state }

$1

data Tick {}

pub fn twice(number: u8) -> Int {
  claim result >= 0

  Int(number) * 2
}

fn main() {
  var world = State {}, tape = Tape.new()
  count = Procedure<State, Tick>.new([add(state("n"), 1)])
  count.forward(edit world, Tick {}, edit tape)
  count.backward(edit world, Tick {}, edit tape)
  Console.print("{world.n} {tape.size_in_bits()}")
}
END

  stet release
  test "$(out/main)" = "0 0"
}

# Takes a count and a type, and declares that many fields of it.
fields() { seq -s ', ' -f "f%g: $2" "$1"; }
