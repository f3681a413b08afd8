// Prints a sweep to time the packer on, as in `make_sweep 8 8 front 0.001 csv`.
import cli
import io
import random
import /src/axes
import /src/npy

type Shape = smooth | front
type Format = npy | csv

// Prints a sweep to time the packer on.
data Options {
  settings: Size,
  length: Size,  // how many coordinates each setting has
  shape: Shape,
  noise: F64,  // the noise's root mean square, as a share of the results'
  format: Format,
}

Options is cli.Cli {
  settings as "SETTINGS", length as "LENGTH", shape as "SHAPE", noise as "NOISE", format as "FORMAT"
}

// Each setting is from 0 to 1.
fn result_of(shape: Shape, settings: [F64]) -> F64 {
  var mix = 0.0, bowl = 0.0
  for k, x in settings {
    mix += (x - 0.5) * (1.0 + 0.3 * F64(k + 1).sin())
    bowl += x * x / F64(k + 2)
  }

  coupling = settings[0] * settings[settings.size - 1] - settings[1] * settings[settings.size / 2]
  match shape {
    :smooth => (0.7 * mix).cos() / (1.5 + bowl + 0.5 * coupling) + (-bowl).exp()
    :front => (6.0 * (mix + 0.5 * bowl + 0.3 * coupling - 0.3)).tanh()
  }
}

fn main() -> u8 {
  options = cli.read<Options>("make_sweep") catch e { return cli.report(e) }
  lengths = List.filled(options.settings, Int(options.length))
  coordinates = List.filled_by(options.length, i => F64(i) / F64(options.length - 1))
  var values = List.filled_by(Int(options.length).pow(options.settings), entry => {
    result_of(options.shape, axes.positions_of(entry, lengths).map(i => coordinates[i]))
  })

  var rng = random.new(1)
  noise = options.noise * (values.sum(x => x * x) / F64(values.size)).sqrt()
  for edit value in values { value += noise * rng.normal() }

  labels = coordinates.map(x => "{x.round_to(3)},")
  io.with_stdout(add => match options.format {
    :npy => {
      add(npy.encode_header(lengths))
      add(npy.encode_values(values))
    }
    :csv => {
      add(List.filled_by(lengths.size, k => "axis{k},").join("") + "value\n")
      for entry, value in values {
        for i in axes.positions_of(entry, lengths) { add(labels[i]) }
        add("{value}\n")
      }
    }
  })

  0
}
