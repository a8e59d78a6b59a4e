// The lines that tell the user what was done, and what's left for them.
import printf
import ./live { Obstacle }
import ./plan { Hold, Plan, Upload }
import ./situation { ClientChange }

// The client chooses some of the names in a line, so it can't be trusted with a terminal.
pub fn print(line: Str) { Console.print(printf.replace_control_chars(line)) }

pub fn upload_line(upload: Upload) -> Text {
  page = upload.version.document.destination() else return "upload {upload.permit.path}"
  "redirect {upload.permit.path} -> {page}"
}

// Returns a line for each thing that someone has to put right.
pub fn problems(plan: Plan) -> List<Text> {
  conflicts = plan.conflicts.map(conflict => {
    approval = conflict.approval
    "conflict {approval.path}: {describe_change(conflict.change)}; to override, --approve {approval}"
  })

  held = plan.held.map((path, hold) => "held {path}: {describe_hold(hold)}")
  conflicts.sorted() + held.sorted()
}

table describe_change(change: ClientChange) -> Str {
  :added   => "the client added it"
  :edited  => "the client edited it"
  :deleted => "the client deleted it"
}

fn describe_hold(hold: Hold) -> Text {
  match hold {
    :blocked(obstacle) => describe_obstacle(obstacle)
    :waits_for(other) => "waits for {other}"
  }
}

fn describe_obstacle(obstacle: Obstacle) -> Text {
  match obstacle {
    :lacks(other) => "needs {other}, which isn't on the host"
    :no_real_page(other) => "redirects to {other}, which isn't a real page on the host"
    :redirected_from(other) => "{other} redirects to it"
    :needed_by(other) => "{other} refers to it"
  }
}
