import random
import ./samples { package_of }

// Draws variables and functions, each of which names only those with lower numbers.
fn draw(edit rng: random.Rng) -> Text {
  var names: List<Text> = ["0"], declarations: List<Text> = ["type T int"]
  for n in 0..rng.below(12) {
    sum = List.filled_by(1 + rng.below(2), _ => names[rng.below(names.size)]).join(" + ")
    (declaration, name) = match rng.below(7) {
      0 => ("func f{n}() int \{ var v = {sum}; return v + f{n}() }", "f{n}()")
      1 => ("func (T) m{n}() int \{ return {sum} }", "T(0).m{n}()")
      2 => ("var v{n} int", "v{n}")
      3 => ("var _, v{n} = {sum}, 1", "v{n}")
      4 => ("var _, v{n} = func() (int, int) \{ var v = {sum}; return v, 0 }()", "v{n}")
      else => ("var v{n} = {sum}", "v{n}")
    }

    declarations.push(declaration)
    names.push(name)
  }

  rng.shuffle(edit declarations)
  declarations.join("\n")
}

test "the order is the one that Go gives" (seed: Int) {
  var rng = random.new(seed)
  package = package_of(draw(edit rng))
  expect Forecast.of(package).order(package) == package.initializers
}
