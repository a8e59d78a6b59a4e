// Finds the references that lead nowhere.
import ./document { Document, Version }
import ./live { Site }

pub data BrokenLink { file: Text, target: Text, fault: Fault }

pub type Fault =
  | missing_asset
  | missing_page
  | bad_redirect  // the target is missing, or is a redirect too

// Returns those on `site`, and those that the build's files would have even if all of it were live.
pub fn find(site: Site, built: Map<Text, Version>) -> List<BrokenLink> {
  var found = Set<BrokenLink>()
  for file, document in site.files {
    found.extend(missing_from(file, document, target => site.files.has(target)))
    if document.destination() is some(target) and not site.has_real_page(target) {
      found.put(BrokenLink { file, target, fault: :bad_redirect })
    }
  }

  for file, version in built {
    found.extend(
      missing_from(file, version.document, target => site.files.has(target) or built.has(target))
    )
  }

  found.into_list()
}

fn missing_from(file: Str, document: Document, exists: fn(Str) -> Bool) -> List<BrokenLink> {
  var found = List<BrokenLink>()
  for target in document.needs {
    if not exists(target) {
      found.push(BrokenLink { file, target, fault: :missing_asset })
    }
  }

  for target in document.links {
    if not exists(target) {
      found.push(BrokenLink { file, target, fault: :missing_page })
    }
  }

  found
}
