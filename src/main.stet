// The tapechain command.
import cli
import io
import system
import ./dump { Tape }
import ./inputs { BadInput }
import ./inventory { Entry }
import ./inventory_report
import ./mounting { MaxTapes }
import ./mounting_report
import ./recovery { Recovery }
import ./register { Register }
import ./sheets { Listing, Request }
import ./survey

// Chains the sections of files in dumps of tape labels, and checks them against the catalog.
data Options { command: Command }

type Command =
  | inventory(dumps: DumpNames, InventoryOptions)  // list complete, broken and missing files
  | mount(dumps: DumpNames, MountOptions)          // list the tapes to mount to recover some files

// A dump is a text file of labels, or a folder of such files.
type DumpNames = List<cli.File> where it.size > 0

data InventoryOptions {
  catalog: cli.File,  // a CSV file with the columns name, date and blocks
  tapes: cli.File?,   // a CSV register of tapes, with the columns serial, state and copy_of
  csv: Bool,          // write the inventory as CSV
}

data MountOptions {
  catalog: cli.File,     // a CSV file with the columns name, date and blocks
  tapes: cli.File?,      // a CSV register of tapes, with the columns serial, state and copy_of
  names: List<Text>,     // recover the newest version of this file
  requests: cli.File?,   // a CSV file of files to recover, with the column name and perhaps date
  max_tapes: MaxTapes?,  // list at most this many tapes, and put off the requests that need more
}
  where not names.is_empty() or requests is not none,
    "say what to recover, with --name or --requests"

Options is cli.Cli { command as "COMMAND" }
InventoryOptions is cli.Cli { catalog as "-c --catalog FILE", tapes as "-t --tapes FILE" }

MountOptions is cli.Cli {
  catalog as "-c --catalog FILE"
  tapes as "-t --tapes FILE"
  names as "-n --name NAME"
  requests as "-r --requests FILE"
  max_tapes as "-m --max-tapes N"
}

data Outcome { output: Text, warnings: List<Text>, is_all_well: Bool }

// What both commands work from.
data Archive { tapes: List<Tape>, catalog: List<Listing>, register: Register }

// What was noticed in the inputs. Only the damage counts against the inventory.
data Remarks { damage: List<Text>, on_register: Text? }

fn take_inventory(names: [cli.File], options: InventoryOptions) -> Outcome {
  (entries, remarks) = read_inventory(names, options)
  is_all_well = remarks.damage.is_empty() and entries.all(entry => entry.status() == :complete)
  var warnings = take remarks.damage
  if remarks.on_register is some(warning) { warnings.push(warning) }

  Outcome {
    output: if options.csv {
      inventory_report.as_csv(entries)
    } else {
      inventory_report.as_text(entries, has_register: options.tapes is not none)
    },
    warnings,
    is_all_well,
  }
}

fn read_archive(
  names: [cli.File],
  catalog_file: cli.File,
  register_file: cli.File?,
) -> (Archive, Remarks) {
  catalog = inputs.read_catalog(catalog_file)
  register = inputs.read_register(register_file)
  dumps = inputs.read_dumps(names)
  remarks = Remarks { damage: take dumps.damage, on_register: register.warning(dumps.tapes) }
  (Archive { tapes: take dumps.tapes, catalog, register }, remarks)
}

// This and read_recovery let go of the archive before a report is made.
fn read_inventory(names: [cli.File], options: InventoryOptions) -> (List<Entry>, Remarks) {
  (archive, remarks) = read_archive(names, options.catalog, options.tapes)
  (survey.inventory_of(archive.tapes, archive.catalog, archive.register), remarks)
}

fn read_recovery(
  requests: [Request],
  names: [cli.File],
  options: MountOptions,
) -> (Recovery, Remarks) {
  (archive, remarks) = read_archive(names, options.catalog, options.tapes)
  var planned = Recovery.of(requests, archive.tapes, archive.catalog, archive.register)
  if options.max_tapes is some(max_tapes) { planned.stop_at(max_tapes) }
  (planned, remarks)
}

fn list_mounts(names: [cli.File], options: MountOptions) -> Outcome {
  // The output lists the recovery that was planned, as far as any limit, and all is well only if
  // every request is met.
  claim if succeeds {
    any Recovery.of(_, _, _, _) returned planned {
      any mounting_report.as_text(listed) returned text {
        result.output == text
          and result.is_all_well == listed.meets_every_request()
          and if options.max_tapes is some(max_tapes) {
            listed.mounts.size <= max_tapes and recovery.is_stopped_at(listed, planned, max_tapes)
          } else {
            listed == planned
          }
      }
    }
  }

  var requests = options.names.map(name => inputs.request_named(name))
  if options.requests is some(file) { requests.append(inputs.read_requests(file)) }

  (planned, remarks) = read_recovery(requests, names, options)
  var warnings = mounting_report.warnings(requests, planned.answers)

  // An old archive always has some damage, which would bury the warnings about these requests.
  damage = remarks.damage
  if not damage.is_empty() {
    warnings.push(
      "the dumps are damaged in {damage.size.with_noun("place")}, which could hide a newer version; "
        + "the inventory command says where"
    )
  }

  if remarks.on_register is some(warning) { warnings.push(warning) }

  output = mounting_report.as_text(planned)
  Outcome { output, warnings, is_all_well: planned.meets_every_request() }
}

fn run(command: Command) -> Outcome {
  match command {
    :inventory(names, options) => take_inventory(names, options)
    :mount(names, options) => list_mounts(names, options)
  }
}

fn main() -> u8 {
  // Unless it reports a failure, it has printed the command's output, and nothing else.
  claim if result <= 1 and cli.read never failed {
    any run(_) returned outcome {
      io.printed() == outcome.output and (result == 0) == outcome.is_all_well
    }
  }

  options = cli.read<Options>("tapechain", reject_repeats: true) catch e { return cli.report(e) }
  outcome = run(options.command) catch e {
    return match e {
      BadInput(bad) => io.report(2, "tapechain: {system.unquoted_line(bad.message)}")
      io.Error(error) => io.report(2, "tapechain: {error}")
    }
  }

  for warning in outcome.warnings { io.print_error("tapechain: {warning}") }
  io.with_stdout(add => add(outcome.output)) catch e {
    return io.report(3, "tapechain: the output is incomplete: {e}")
  }

  if outcome.is_all_well { 0 } else { 1 }
}
