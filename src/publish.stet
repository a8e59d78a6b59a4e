// Carries out a plan, one file at a time.
import ./build { Build }
import ./failure { Failure }
import ./host { WriteResult }
import ./ledger { Ledger, Published }
import ./live { Site }
import ./permit { Approval }
import ./plan { Plan, Upload }
import ./report
import ./situation { Situation }
import ./survey { Surveyor }

pub data Publisher {
  surveyor: Surveyor,
  build: Build,
  approvals: List<Approval>,
  ledger: Ledger,
  state_folder: Path,
}

pub fn Publisher.look(edit self) -> Situation {
  hosted = @surveyor.survey(@build.files, edit @ledger)
  var situation = Situation { built: @build.files, hosted, ledger: @ledger, approvals: @approvals }
  situation.resolve_folders()
  situation
}

// Returns the plan, for what it says was left undone.
pub fn Publisher.publish(edit self) -> Plan {
  situation = @look()
  plan = plan.make(situation)
  var site = situation.live_site()
  for upload in plan.uploads {
    if @upload(edit site, upload) is :failed(setback) {
      fail Failure.stopped("can't upload {upload.permit.path}: {setback.reason}")
    }
  }

  @ledger.save(@state_folder)
  plan
}

// `site` follows the writes that the host has confirmed.
fn Publisher.upload(edit self, edit site: Site, upload: Upload) -> WriteResult {
  claim before host.Host.put(_, permit, _) {
    (old site).allows_put(permit.path, upload.version.document)
  }

  Upload { permit, version } = upload
  if site.obstacle_to_put(permit.path, version.document) is not none {
    panic("a plan keeps to the rules")
  }

  result = @surveyor.host.put(permit, @build.contents(permit.path))
  if result is :done(given_etag) {
    site.put(permit.path, version.document)
    if given_etag is some(etag) {
      @ledger.record(permit.path, Published { hash: version.hash, etag })
    }

    report.print(report.upload_line(upload))
  }

  result
}
