// Runs the real main on a simulated machine.
import server/scenarios { CommandResult, run_command, write_file }
import ../../main

pub const mugs = "sku;Título\r\n1;Caneca Térmica Oferta\r\n2;\"Copo  Oferta\"\r\n"

// The machine starts with the catalog `mugs`.
pub fn with_tool(scene: fn()) {
  scenarios.run(main.main, autostart: false, files: [("mugs", mugs)], scene)
}

pub fn refusal(message: Str) -> CommandResult {
  CommandResult { exit_code: 2, stderr: "trim-titles: {message}\n" }
}

const usual_required = """
  categoria;obrigatorios
  Casa;produto
  Geral;produto
  Tintas;produto, tamanho
  Marcas;marca, produto
  """

// Each row is paired with what it should become, or with none if it should be left whole. The
// command gets each of the three other files that isn't none. Returns the report.
pub fn expect_rows(
  rows: [(Str, Str?)],
  limit: Int = 60,
  required: Str? = usual_required,
  abbreviations: Str? = none,
  words: Str? = none,
) -> Text {
  header = "titulo;categoria;marca;tamanho;cor\n"
  left_whole = rows.count(row => row.1 is none)
  var report = ""
  with_tool(() => {
    write_file("rows", header + rows.map(row => "{row.0}\n").join(""))
    var command = "rows --limit {limit}"
    for (option, file) in [
      ("required", required),
      ("abbreviations", abbreviations),
      ("words", words),
    ] {
      write_file(option, file else continue)
      command.add(" --{option} {option}")
    }

    ran = run_command(command)
    expect ran.stdout == header + rows.map(row => "{row.1 else row.0}\n").join("")
    expect ran.stderr.count("LEFT WHOLE") == left_whole
    expect ran.exit_code == if left_whole == 0 { 0 } else { 1 }
    report = ran.stderr
  })

  report
}

// A row for expect_rows whose title is within its limit.
pub fn fitting(row: Str) -> (Str, Str?) { (row, row) }

// The first line of each entry in a report, and the totals.
pub fn headlines(report: Str) -> List<Text> {
  report.lines().filter(line => not line.starts_with(" ")).map(line => "{line}")
}
