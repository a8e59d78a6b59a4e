// The lines that tell the user what was done, and what's left for them.
import printf
import shlex
import ./broken { Fault }
import ./holds { Hold }
import ./live { Obstacle }
import ./permit { Approval }
import ./plan { Plan, Step }
import ./retire { Delay }
import ./situation { ClientChange }

// The client chooses some of the names in a line, so it can't be trusted with a terminal.
pub fn print(line: Str) { Console.print(printf.replace_control_chars(line)) }

pub fn step_line(step: Step) -> Text {
  :upload(upload) = step else return "retire {step.path()}"
  if upload.merged_with is not none { return "merge {step.path()}" }
  page = upload.version.document.destination() else return "upload {step.path()}"
  "redirect {step.path()} -> {page}"
}

// Returns a line for each file that's waiting to be retired.
pub fn waiting(plan: Plan) -> List<Text> {
  plan.waiting.map((path, delay) => "waiting {path}: {describe_delay(delay)}").sorted()
}

pub fn kept(plan: Plan) -> List<Text> {
  plan.kept.map(path => "kept {path}: it has the client's edits").sorted()
}

pub fn skipped(plan: Plan) -> List<Text> { plan.skipped.map(path => "skipped {path}").sorted() }

// Returns a line for each thing that someone has to put right.
pub fn problems(plan: Plan) -> List<Text> {
  conflicts = plan.conflicts.map(conflict => {
    approval = conflict.approval
    option = option_for(approval)
    "conflict {approval.path}: {describe_change(conflict.change)}; to override, {option}"
  })

  held = plan.held.map((path, hold) => "held {path}: {describe_hold(hold)}")
  broken = plan.broken.map(link => {
    "broken {link.file}: {describe_fault(link.fault, plan.outcome.file_for(link.target))}"
  })

  // A page may name one file both by its folder and by its own name.
  conflicts.sorted() + held.sorted() + Set.of(broken).keys().sorted()
}

// It's meant to be pasted into a shell, and the client may have chosen the name.
fn option_for(approval: Approval) -> Text {
  separator = if approval.path.starts_with("-") { "=" } else { " " }
  "--approve{separator}{shlex.quote("{approval}")}"
}

fn describe_fault(fault: Fault, target: Str) -> Text {
  match fault {
    :missing_asset => describe_obstacle(:lacks(target))
    :missing_page => "links to {target}, which isn't on the host"
    :bad_redirect => describe_obstacle(:no_real_page(target))
  }
}

table describe_change(change: ClientChange) -> Str {
  :added    => "the client added it"
  :edited   => "the client edited it"
  :deleted  => "the client deleted it"
  :clashing => "the client's edits clash with the build's"
}

fn describe_hold(hold: Hold) -> Text {
  match hold {
    :blocked(obstacle) => describe_obstacle(obstacle)
    :waits_for(other) => "waits for {other}"
  }
}

fn describe_delay(delay: Delay) -> Text {
  match delay {
    :blocked(obstacle) => describe_obstacle(obstacle)
    :fate_unknown => "it has left the build, and no move says what became of it"
  }
}

fn describe_obstacle(obstacle: Obstacle) -> Text {
  match obstacle {
    :lacks(other) => "needs {other}, which isn't on the host"
    :no_real_page(other) => "redirects to {other}, which isn't a real page on the host"
    :redirected_from(other) => "{other} redirects to it"
    :needed_by(other) => "{other} refers to it"
  }
}
