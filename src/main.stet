// trim-titles CATALOG [--abbreviations FILE] [--required FILE] [--words FILE] [--limit N]
//   [--out FILE]
//
// Writes the catalog with its overlong titles shortened, and reports on them to standard error.
import cli
import io
import system
import unix { Stderr }
import ./abbreviations { Abbreviations }
import ./catalog { Catalog }
import ./categories { Categories }
import ./cuts { Limit }
import ./listings { Rules }
import ./report { report }
import ./sheet { Problem }
import ./spans { Vocabulary }
import ./trim { trim_titles }
import ./word_list { WordList }

// Shortens the overlong titles in a catalog. Exits with 1 if any had to be left whole.
data Options {
  catalog: cli.File,
  abbreviations: cli.File?,  // a CSV file of approved abbreviations
  required: cli.File?,       // a CSV file of each category's required facts, and any limit
  words: cli.File?,          // a CSV file of the terms that may go and those that must stay
  limit: Limit = 60,         // the most characters in a title, if its category has no limit
  out: cli.File?,            // save the new catalog here instead of printing it
}

Options is cli.Cli {
  catalog as "CATALOG",
  abbreviations as "-a --abbreviations",
  required as "-r --required",
  words as "-w --words"
}

type Failure = bad_input(Text) | write_failed(Text)

// Reads and parses an input file, which mustn't be the one that the run will write.
fn load<T: Owned>(file: cli.File, out: cli.File?, parse: fn([u8]) -> T fails Problem) -> T {
  {
    if out is some(output) and io.is_same_file(file.path(), output.path()) {
      fail Problem { message: "--out would overwrite this input" }
    }

    parse(io.read(file.path()))
  } catch e {
    fail Failure.bad_input(match e {
      Problem(problem) => "{file.text()}: {problem.message}"
      io.Error(error) => "{error.unquoted()}"
    })
  }
}

fn load_rules(options: Options, catalog: Catalog) -> Rules {
  var vocabulary = Vocabulary { brands: catalog.brands() }
  if options.abbreviations is some(file) {
    vocabulary.abbreviations = load(file, options.out, bytes => Abbreviations.read(bytes))
  }

  var categories = Categories.empty()
  if options.required is some(file) {
    categories = load(file, options.out, bytes => Categories.read(bytes))
  }

  var word_list = WordList.empty()
  if options.words is some(file) {
    word_list = load(file, options.out, bytes => WordList.read(bytes))
  }

  Rules { limit: options.limit, vocabulary, categories, stock: catalog.stock(), word_list }
}

// Returns true if every title now fits.
fn run(options: Options) -> Bool {
  catalog = load(options.catalog, options.out, bytes => Catalog.read(bytes))
  rules = load_rules(options, catalog)
  outcomes = trim_titles(catalog.listings(), rules)

  edited = catalog.with_edits(outcomes)
  io.save_or_print(options.out?.path(), add => add(edited)) catch e {
    fail Failure.write_failed("couldn't write the catalog: {e.unquoted()}")
  }

  if Stderr.write("{report(catalog, rules.categories, outcomes)}\n") is :failed(_) {
    fail Failure.write_failed("couldn't write the report")
  }

  not outcomes.any(outcome => outcome is :left_whole(_))
}

fn report_error(exit_code: u8, message: Str) -> u8 {
  io.report(exit_code, "trim-titles: {system.unquoted_line(message)}")
}

fn main() -> u8 {
  options = cli.read<Options>("trim-titles") catch e { return cli.report(e) }
  all_fit = run(options) catch failure {
    return match failure {
      :bad_input(message) => report_error(2, message)
      :write_failed(message) => report_error(3, message)
    }
  }

  if all_fit { 0 } else { 1 }
}
