// The command: reads an office, simulates it and prints the report.
import cli
import io
import system
import ./chart { Chart }
import ./log { log_line }
import ./office { Office }
import ./office_file
import ./policy { SavePolicy }
import ./report { report }
import ./simulation { Simulation }
import ./stranding { Stranding }
import ./units

// Simulates guest jobs on an office's idle desktops, and reports what the borrowed time went on.
data Options {
  office: cli.FileOrDash,  // the jobs, desktops and network, or - for standard input
  seed: Int = 1,           // chooses which messages the network loses, repeats and delays
  save_every: Text?,       // save after this much work, such as 30m, whatever the history says
  log: Bool,               // first print each start, save and eviction
  chart: Bool,             // draw what each desktop did through each day
}

Options is cli.Cli { office as "OFFICE", save_every as "--save-every LENGTH" }

fn save_policy(options: Options) -> SavePolicy? {
  text = options.save_every else return :learned
  :fixed(try units.parse_length(text))
}

fn run_office(
  office: Office,
  policy: SavePolicy,
  options: Options,
  print: fn([u8]) fails io.Error,
) {
  var run = Simulation.new(office, policy, options.seed), chart = Chart.new()
  var stranding = Stranding.new(office.jobs.size)
  while not run.is_over() {
    time = run.now
    events = run.step()
    stranding.watch(run, events)
    if options.chart { chart.watch(run) }
    if not options.log { continue }

    for event in events { print(log_line(run, time, event)) }
  }

  if options.log { print("\n") }
  if options.chart { print("{chart.draw(run)}\n") }
  print(report(run, stranding))
}

fn refuse(message: Str) -> u8 { io.report(2, "borrow: {system.unquoted_line(message)}") }

fn main() -> u8 {
  options = cli.read<Options>("borrow") catch e { return cli.report(e) }
  policy = save_policy(options)
    else return cli.report(cli.invalid("borrow", "--save-every takes a length such as 30m"))

  bytes = io.reader_or_stdin(options.office.path()).read_all() catch e { return refuse("{e}") }
  text = bytes.utf8() else return refuse("{options.office.text()}: this isn't UTF-8 text")
  office = office_file.parse(text) catch mistake {
    place = if mistake.line is some(line) { ":{line}" } else { "" }
    return refuse("{options.office.text()}{place}: {mistake.message}")
  }

  io.with_stdout(print => run_office(office, policy, options, print)) catch e {
    return io.report(3, "borrow: the output is incomplete: {e}")
  }

  0
}
