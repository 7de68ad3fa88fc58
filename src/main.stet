// ants [--seed N]
import cli
import random
import ./chart
import ./generate

// Lead an army ant colony whose roads and home are built from its own workers.
data Options {
  seed: u64?,  // play the forest with this number, in place of a new one
}

Options is cli.Cli { seed as "--seed N" }

fn main() -> u8 {
  options = cli.read<Options>("ants") catch e { return cli.report(e) }
  seed = options.seed else u64(Random.below(1_000_000))
  var rng = random.new(seed)
  Console.print(chart.map(generate.forest_from(edit rng), generate.first_home))
  0
}
