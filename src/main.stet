// baggage TARIFF PARTY
//
// Reads an airline's tariff and a party, both in JSON, and prints the party's receipt.
import baggage { Party, Tariff }
import cli
import io
import json { Json }
import system
import ./receipt

// Assigns a party's bags to their allowances, and prices what's left over.
data Options {
  tariff: cli.File,
  party: cli.File,
  max_steps: Size = baggage.default_max_steps,  // settle for the best price found in N steps
}

Options is cli.Cli { tariff as "TARIFF", party as "PARTY" }

type BadFile { message: Text }

// A name that isn't known is an error, so that a misspelled "prepaid" isn't paid for again.
fn load<T: Json + Owned>(file: cli.File) -> T {
  contents = io.read(file.path()) catch e { fail BadFile { message: "{e}" } }
  json.decode_strict<T>(contents) catch e { fail BadFile { message: "{file}: {e}" } }
}

fn report(exit_code: u8, message: Str) -> u8 {
  io.report(exit_code, "baggage: {system.unquoted_line(message)}")
}

fn main() -> u8 {
  options = cli.read<Options>("baggage") catch e { return cli.report(e) }
  tariff = load<Tariff>(options.tariff) catch e { return report(2, e.message) }
  party = load<Party>(options.party) catch e { return report(2, e.message) }
  quote = baggage.quote(tariff, party, options.max_steps) catch e { return report(1, "{e}") }
  io.write_stdout(receipt.format(tariff, party.travelers, quote)) catch e {
    return report(3, "the receipt is incomplete: {e}")
  }

  0
}
