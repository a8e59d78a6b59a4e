// Carries out a plan, one file at a time.
import backoff
import tasks
import ./allowance { Allowance, max_writes }
import ./bases { Bases }
import ./build { Build }
import ./copies { Copies }
import ./document { hash_of }
import ./failure { Failure }
import ./host { Setback, WriteResult }
import ./ledger { Ledger }
import ./live { Site }
import ./merge
import ./merger { Merger }
import ./moves { Moves }
import ./permit { Approval, Permit }
import ./plan { Plan, Step }
import ./report
import ./schedule { Upload }
import ./situation { Situation }
import ./skips { Skips }
import ./survey { Surveyor }

pub data Publisher {
  surveyor: Surveyor,
  build: Build,
  moves: Moves,
  approvals: List<Approval>,
  skips: Skips,
  ledger: Ledger,
  bases: Bases,
  merger: Merger?,  // none without --merge
  state_folder: Path,
}

fn Publisher.look(edit self) -> Situation {
  claim if succeeds and old @merger is none { result.merged.is_empty() }
  claim if succeeds { identical(result.skips, old @skips) }

  hosted = @surveyor.survey(@build.files, @skips, keeps_edits: @merger is not none, edit @ledger)

  // An approval lapses once its file has changed, which may be by a write that wasn't confirmed.
  @approvals.retain(given => given == permit.approval_for(given.path, hosted.get(given.path)?.etag))

  var situation = Situation {
    built: @build.files,
    hosted,
    ledger: @ledger,
    fates: @moves.resolve(path => hosted.has(path)),
    approvals: @approvals,
    skips: @skips,
  }

  if edit @merger is some(merger) { merger.merge_edits(edit situation, @bases, @build) }
  situation.resolve_names(@surveyor.home)
  situation
}

// Prints the steps that publishing would take, and returns their plan.
pub fn Publisher.preview(edit self) -> Plan {
  claim host.Host.put never called and host.Host.delete never called and Ledger.save never called

  if @ledger.has_write_in_doubt {
    report.print("would wait for the host to finish an earlier run's writes")
  }

  situation = @look()
  plan = plan.make(situation)
  if @surveyor.copies is some(copies) { @save_copies(copies, situation, plan) }
  for step in plan.all_steps() { report.print("would {report.step_line(step)}") }
  plan
}

fn Publisher.save_copies(self, copies: Copies, situation: Situation, plan: Plan) {
  paths = plan.conflicts.map(conflict => copy conflict.approval.path) + plan.kept
  @surveyor.confirm_etags(paths)
  for path in paths {
    if situation.hosted.has(path) { copies.save_client(path) }
    if not merge.is_mergeable(path) { continue }
    record = @ledger.published.get(path) else continue
    if @bases.read(record.hash, @build) is some(base) { copies.save_base(path, base) }
  }

  copies.drop_drafts()
}

// Works in rounds, each of which starts from a new survey, until there's nothing left to do. So a
// failed write, an edit in the middle of a run and an interrupted run are all dealt with alike.
// Returns the last plan, for what it says was left undone.
pub fn Publisher.publish(edit self, settle: Duration) -> Plan {
  // After a run that left a write in doubt, nothing is decided until that write has had its time.
  claim before Publisher.look(_) {
    if old @ledger.has_write_in_doubt { Publisher.outwait_earlier_run(_, settle) returned _ }
  }

  // A round's writes are checked against the site that the latest survey found.
  claim before Publisher.run_round(_, site, _) {
    last Publisher.look(_) returned surveyed and every path: Text {
      identical(site.files.get(path), surveyed.hosted.get(path)?.document)
    }
  }

  // A skipped file is never written or removed.
  claim before host.Host.put(_, permit, _) { not (old @skips).covers(permit.path) }
  claim before host.Host.delete(_, permit) { not (old @skips).covers(permit.path) }

  // Whatever the host answers, the number of rounds has a limit that's fixed at the start.
  spec most_writes = max_writes * (old self).changeable_paths().size
  claim Publisher.look.calls.size <= max_attempts * (most_writes + 1)

  var allowance = Allowance(@changeable_paths()), delays = new_delays()
  @bases.save_build(@build, @ledger.bases_in_use())
  if @ledger.has_write_in_doubt { @outwait_earlier_run(settle) }

  loop {
    // Each round uses up an attempt, or else a confirmed write, which earns a new set of attempts.
    invariant Publisher.look.calls.size + delays.retries_left + max_attempts * allowance.total()
      < max_attempts * (most_writes + 1)

    situation = @look()
    @rebase_kept(situation)
    plan = plan.make(situation)
    steps = plan.next_steps()
    if steps.is_empty() {
      @ledger.save(@state_folder)
      @bases.keep_only(@ledger.bases_in_use())
      return plan
    }

    check_allowance(allowance, steps)
    stop = @run_round(situation.live_site(), steps)
    done = steps[..stop?.writes_done else steps.size]
    spend(edit allowance, done)
    if not done.is_empty() { delays = new_delays() }

    Stop { path, setback, .. } = stop else continue
    if not (setback.may_pass and delays.wait(setback.retry_after)) {
      fail Failure.stopped("can't change {path}: {setback.reason}")
    }
  }
}

// Where a merge has nothing to write, the client's version already has all of the build's changes.
fn Publisher.rebase_kept(edit self, situation: Situation) {
  claim before Ledger.rebase(_, path, base) {
    situation.merged.has(path)
      and situation.merged.get(path)?.hash == situation.hosted.get(path)?.hash
      and base == situation.built.get(path)?.hash
  }

  for path, _ in situation.merged {
    if situation.is_live(path) { @ledger.rebase(path, situation.built[path].hash) }
  }
}

const max_attempts = 6

fn new_delays() -> backoff.Backoff {
  backoff.Backoff.new(max_attempts, first_delay: 1s, max_delay: 30s)
}

// Any other file on the host is the client's, and no approval names it.
fn Publisher.changeable_paths(self) -> List<Text> {
  @build.files.keys() + @moves.paths() + @ledger.paths() + @approvals.map(given => copy given.path)
}

fn check_allowance(allowance: Allowance, steps: [Step]) {
  claim succeeds == every step in steps { allowance.covers(step.path()) }

  for step in steps {
    if allowance.covers(step.path()) { continue }
    fail Failure.stopped(
      "can't change {step.path()}: the host has confirmed {max_writes} writes, and it's still wrong"
    )
  }
}

fn spend(edit allowance: Allowance, done: [Step]) {
  claim allowance.total() <= (old allowance).total()
  claim if done.first() is some(step) and (old allowance).covers(step.path()) {
    allowance.total() < (old allowance).total()
  }

  for step in done { allowance.spend(step.path()) }
}

// A late write from an earlier run could remove what this one relies on, or bring back a page whose
// images this one has retired. The whole time is waited out, since clocks can't be trusted.
fn Publisher.outwait_earlier_run(edit self, settle: Duration) {
  report.print("wait {settle} for the host to finish an earlier run's writes")
  if tasks.sleep(settle) is not :woke { fail Failure.stopped("the wait was interrupted") }
  @ledger.has_write_in_doubt = false
}

// The write that ended a round early.
data Stop { path: Text, setback: Setback, writes_done: Int }

fn Publisher.run_round(edit self, take site: Site, steps: [Step]) -> Stop? {
  claim before host.Host.put(_, permit, _) { has_step_for(steps, permit.path) }
  claim before host.Host.delete(_, permit) { has_step_for(steps, permit.path) }

  // The ledger only expects contents that one of the steps sends to that path. For a merge, it
  // expects the build's side, so that the result is never taken for the publisher's.
  claim before Ledger.intend(_, path, intent) {
    if intent is :put(hash) {
      any step in steps {
        step is :upload(upload) and upload.permit.path == path and upload.base() == hash
      }
    }
  }

  // If the run dies among the writes, the next one knows to wait, and which files were changing.
  claim before Publisher.take_steps(_, _, taken) {
    last Ledger.save(saved, _) returned _
      and saved.has_write_in_doubt
      and every step in taken { saved.has_intent(step.path()) }
  }

  // A write that's in doubt stays on record, however well later rounds go.
  claim if succeeds and (old @ledger.has_write_in_doubt or result?.setback.is_in_doubt == true) {
    @ledger.has_write_in_doubt
      and last Ledger.save(saved, _) returned _
      and saved.has_write_in_doubt
  }

  for index, step in steps {
    invariant every done in steps[..index] { @ledger.has_intent(done.path()) }

    @ledger.intend(step.path(), if step is :upload(upload) { :put(upload.base()) } else { :delete })
  }

  was_in_doubt = @ledger.has_write_in_doubt
  @ledger.has_write_in_doubt = true  // This is what the next run finds if this one is killed.
  @ledger.save(@state_folder)

  stop = @take_steps(edit site, steps)
  @ledger.has_write_in_doubt = was_in_doubt or stop?.setback.is_in_doubt == true
  @ledger.save(@state_folder)
  stop
}

// Later steps rely on earlier ones, so the first that isn't confirmed ends the round.
fn Publisher.take_steps(edit self, edit site: Site, steps: [Step]) -> Stop? {
  claim before host.Host.put(_, permit, _) { has_step_for(steps, permit.path) }
  claim before host.Host.delete(_, permit) { has_step_for(steps, permit.path) }

  // No approval is left for a file that has been written.
  claim if succeeds {
    every index, step in steps {
      if index < (result?.writes_done else steps.size) { @has_no_approval_for(step.path()) }
    }
  }

  for writes_done, step in steps {
    result = match step {
      :upload(upload) => @upload(edit site, upload)
      :remove(permit) => @remove(edit site, permit)
    }

    if result is :failed(setback) { return Stop { path: step.path(), setback, writes_done } }
    @approvals.retain(approval => approval.path != step.path())  // Each is good for one write.
    report.print(report.step_line(step))
  }

  none
}

spec fn has_step_for(steps: [Step], path: Str) -> Bool {
  any step in steps { step.path() == path }
}

spec fn Publisher.has_no_approval_for(self, path: Str) -> Bool {
  every approval in @approvals { approval.path != path }
}

// `site` follows the writes that the host has confirmed.
fn Publisher.upload(edit self, edit site: Site, upload: Upload) -> WriteResult {
  claim before host.Host.put(_, permit, _) {
    (old site).allows_put(permit.path, upload.version.document)
  }

  claim if succeeds and result is :done(_) {
    identical(site.files.get(upload.permit.path), upload.version.document)
  }

  // What's sent is the file that the build has at that path, as it was scanned, or else a redirect
  // or a merge.
  claim before host.Host.put(_, permit, contents) {
    permit == upload.permit and match upload.version.generated {
      some(page) => contents == page
      none => hash_of(contents) == (old @build).files.get(permit.path)?.hash
    }
  }

  // A confirmed write is on record, and on disk, whatever else the reply said. If it were
  // forgotten, a client who put the old file back would seem never to have touched it.
  claim if succeeds and result is :done(_) {
    @ledger.published.get(upload.permit.path)?.hash == upload.base()
      and last Ledger.save_record(saved, path, _) returned _
      and path == upload.permit.path
      and saved.published.get(path)?.hash == upload.base()
  }

  // A merge that differs from the build's side gets no ETag on record, so it stays the client's.
  claim before Ledger.record(_, path, recorded) {
    last host.Host.put(_, sent, _) returned :done(etag)
      and path == sent.path
      and recorded.hash == upload.base()
      and recorded.etag == if upload.version.hash == upload.base() { etag } else { none }
  }

  Upload { permit, version, .. } = upload
  if site.obstacle_to_put(permit.path, version.document) is not none {
    panic("a plan keeps to the rules")
  }

  result = @send(upload, @contents_of(upload))
  if result is :done(etag) {
    site.put(permit.path, version.document)
    @ledger.record(permit.path, upload.as_published(etag))
    @ledger.save_record(permit.path, @state_folder)
  }

  result
}

fn Publisher.contents_of(self, upload: Upload) -> List<u8> {
  upload.version.generated else @build.contents(upload.permit.path)
}

// If the file has a base, the next merge has to know of this write, even if the run dies before
// it's answered. So it's on record as an attempt, unless the host is known not to have carried it
// out.
fn Publisher.send(edit self, upload: Upload, contents: [u8]) -> WriteResult {
  path = upload.permit.path
  has_base = merge.is_mergeable(path) and @ledger.published.has(path)
  if not has_base { return @surveyor.host.put(upload.permit, contents) }

  @ledger.note_attempt(path, upload.as_attempt())
  @ledger.save_record(path, @state_folder)
  result = @surveyor.host.put(upload.permit, contents)
  if result is :failed(setback) and not setback.is_in_doubt { @ledger.withdraw_attempt(path) }
  result
}

fn Publisher.remove(edit self, edit site: Site, permit: Permit) -> WriteResult {
  claim before host.Host.delete(_, sent) { sent == permit and (old site).allows_removal(sent.path) }
  claim before Ledger.forget(_, path) {
    last host.Host.delete(_, sent) returned :done(_) and path == sent.path
  }

  claim if succeeds and result is :done(_) {
    last Ledger.save_record(saved, path, _) returned _
      and path == permit.path
      and not saved.published.has(path)
  }

  if site.obstacle_to_removal(permit.path) is not none { panic("a plan keeps to the rules") }

  result = @surveyor.host.delete(permit)
  if result is :done(_) {
    site.remove(permit.path)
    @ledger.forget(permit.path)
    @ledger.save_record(permit.path, @state_folder)
  }

  result
}
