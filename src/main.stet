// The tapechain command.
import cli
import io
import system
import ./chain
import ./inputs { BadInput }
import ./inventory
import ./inventory_report
import ./shelf

// Chains the sections of files in dumps of tape labels, and checks them against the catalog.
data Options { command: Command }

type Command =
  | inventory(dumps: DumpNames, InventoryOptions)  // list complete, broken and missing files

// A dump is a text file of labels, or a folder of such files.
type DumpNames = List<cli.File> where it.size > 0

data InventoryOptions {
  catalog: cli.File,  // a CSV file with the columns name, date and blocks
  csv: Bool,          // write the inventory as CSV
}

Options is cli.Cli { command as "COMMAND" }
InventoryOptions is cli.Cli { catalog as "-c --catalog FILE" }

data Outcome { output: Text, warnings: List<Text>, is_all_well: Bool }

fn take_inventory(names: [cli.File], options: InventoryOptions) -> Outcome {
  catalog = inputs.read_catalog(options.catalog)
  dumps = inputs.read_dumps(names)
  entries = inventory.compare(chain.chain_sections(shelf.place_sections(dumps.tapes)), catalog)
  Outcome {
    output: if options.csv {
      inventory_report.as_csv(entries)
    } else {
      inventory_report.as_text(entries)
    },
    is_all_well: dumps.damage.is_empty() and entries.all(entry => entry.status() == :complete),
    warnings: dumps.damage,
  }
}

fn run(command: Command) -> Outcome {
  match command {
    :inventory(names, options) => take_inventory(names, options)
  }
}

fn main() -> u8 {
  options = cli.read<Options>("tapechain") catch e { return cli.report(e) }
  outcome = run(options.command) catch e {
    return match e {
      BadInput(bad) => io.report(2, "tapechain: {system.unquoted_line(bad.message)}")
      io.Error(error) => io.report(2, "tapechain: {error}")
    }
  }

  for warning in outcome.warnings { io.print_error("tapechain: {warning}") }
  io.with_stdout(add => add(outcome.output)) catch e {
    return io.report(3, "tapechain: the output is incomplete: {e}")
  }

  if outcome.is_all_well { 0 } else { 1 }
}
