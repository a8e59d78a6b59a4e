// publisher plan BUILD --address URL --state DIR
// publisher publish BUILD --address URL --state DIR
//
// Publishes a static site file by file. HOST_URL says where the host's interface is, and HOST_TOKEN
// is its token.
import cli
import client
import io
import settings
import system
import ./address { Home }
import ./bases { Bases }
import ./build
import ./copies { Copies }
import ./failure { Failure }
import ./host
import ./ledger
import ./merger { Merger }
import ./moves
import ./permit { Approval }
import ./publish { Publisher }
import ./report
import ./situation
import ./skips { Pattern, Skips }
import ./survey { Surveyor }

// The only writes to the host are the conditional ones, and only the steps that check the rules
// make them.
claim never uses network except [
  host.Host.read_once,
  host.Host.put,
  host.Host.delete,
  client.new_pool,
]

claim never uses host.Host.put except [Publisher.upload]
claim never uses host.Host.delete except [Publisher.remove]

// Leave to change a file only comes from comparing a survey with the ledger and the approvals.
claim never uses permit.grant except [situation.Situation.permit]
claim never uses permit.for_merge except [situation.Situation.merge_permit]

// The record of what was published only changes by a survey, or by a write that was confirmed.
// Loading it replays the changes that were saved one at a time.
claim never uses ledger.Ledger.record except [ledger.Ledger.observe, Publisher.upload, ledger.load]
claim never uses ledger.Ledger.forget except [Publisher.remove, ledger.load]
claim never uses ledger.Ledger.intend except [Publisher.run_round]
claim never uses ledger.Ledger.rebase except [ledger.Ledger.settle_attempts, Publisher.rebase_kept]
claim never uses ledger.Ledger.observe except [Surveyor.survey]

// Publishes a static site file by file, to the host at HOST_URL with the token in HOST_TOKEN.
type Command =
  | plan(Options)     // report what publishing would do, and change nothing
  | publish(Options)  // bring the host up to date with the build

Command is cli.Cli

data Options {
  build: cli.File,
  state: cli.File,  // where this site's ledger is kept between runs
  moves: cli.File?,  // lines such as "old.html -> new.html" and "old.html -> gone"
  address: Text,  // where visitors find the site, such as https://example.com/
  approvals: List<Approval> = [],  // override this change by the client
  skips: List<Pattern> = [],  // leave the files whose paths match alone; * stands for anything
  merge: Bool,  // carry the client's edits to pages and stylesheets into the build's versions
  copies: cli.File?,  // for plan: where to save each conflict's and kept file's versions
  settle: Duration = 1m,  // how long the host may take to act on a write that it didn't answer
  timeout: host.TimeLimit = 10m,  // how long the listing, or one download, may take
}

Options is cli.Cli {
  build as "BUILD",
  state as "--state DIR",
  moves as "--moves FILE",
  copies as "--copies DIR",
  address as "--address URL",
  skips as "--skip PATTERN",
  approvals as "--approve PATH@VERSION"
}

// Returns whether the run left nothing for the user to put right.
fn run(command: Command) -> Bool {
  claim if command is :plan(_) { host.Host.put never called and host.Host.delete never called }
  claim before host.Host.put(_, permit, _) { not is_skipped(command, permit.path) }
  claim before host.Host.delete(_, permit) { not is_skipped(command, permit.path) }

  :plan(options) | :publish(options) = command
  if command is :publish(_) and options.copies is not none {
    fail Failure.bad_input("--copies is only for plan, and not for publish")
  }

  copies = if options.copies is some(folder) {
    Copies(folder.path(), options.build.path())
  } else {
    none
  }

  _lock = lock_state(options.state.path(), options.build.path())
  var publisher = prepare(options, copies)
  plan = {
    if command is :plan(_) { publisher.preview() } else { publisher.publish(options.settle) }
  } catch failure {
    // The first failure is the one to report.
    if copies is some(unfinished) {
      unfinished.drop_drafts() catch _ {}
    }

    fail failure
  }

  problems = report.problems(plan)
  for line in report.waiting(plan) + report.kept(plan) + report.skipped(plan) + problems {
    report.print(line)
  }

  problems.is_empty()
}

spec fn is_skipped(command: Command, path: Str) -> Bool {
  :plan(options) | :publish(options) = command
  Skips(options.skips).covers(path)
}

fn lock_state(folder: Path, build_folder: Path) -> io.Lock {
  {
    if io.is_within(folder, build_folder) {
      fail Failure.bad_input("the state folder is inside the build, and would be published")
    }

    io.make_folders(folder)
    io.lock("{folder}/", wait: 0s)
  } catch io.Error(e) {
    if e.reason is :busy {
      fail Failure.stopped("another run is using the state folder")
    }

    fail Failure.stopped("can't use the state folder: {e}")
  }
}

fn prepare(options: Options, take copies: Copies?) -> Publisher {
  claim if succeeds { identical(result.skips, Skips(options.skips)) }

  home = Home.parse(options.address)
    else fail Failure.bad_input("--address has to be an http or https URL")
  url = settings.url("HOST_URL") catch e { fail Failure.bad_input("{e}") }
  host_url = url else fail Failure.bad_input("HOST_URL isn't set")
  host = host.at(host_url, options.timeout) catch e { fail Failure.bad_input(e.operator_message()) }
  build = build.read(options.build.path(), home)
  Publisher {
    surveyor: Surveyor { host, home, copies },
    merger: if options.merge { Merger(home) } else { none },
    moves: moves.parse(read_moves(options.moves), home, build.files),
    bases: Bases(options.state.path(), build),
    build,
    approvals: options.approvals,
    skips: Skips(options.skips),
    ledger: ledger.load(options.state.path(), host_url.trim_suffix("/")),
    state_folder: options.state.path(),
  }
}

fn read_moves(file: cli.File?) -> Text {
  named = file else return ""
  io.read_text(named.path()) catch e { fail Failure.bad_input("can't read the moves file: {e}") }
}

pub fn main() -> u8 {
  command = cli.read<Command>("publisher") catch e { return cli.report(e) }
  with Http = client.new_pool(quiet: true) {
    is_clean = run(command) catch failure {
      return match failure {
        :bad_input(message) => io.report(2, "publisher: {system.unquoted_line(message)}")
        :stopped(message) => io.report(3, "publisher: {system.unquoted_line(message)}")
      }
    }

    if is_clean { 0 } else { 1 }
  }
}
