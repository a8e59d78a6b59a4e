// Finds the references that lead nowhere.
import ./document { Document, Version }
import ./folders
import ./live { Site }
import ./situation { Situation }
import ./skips { Skips }

pub data BrokenLink { file: Text, target: Text, fault: Fault }

pub type Fault =
  | missing_asset
  | missing_page
  | bad_redirect  // the target is missing, or is a redirect too

pub spec fn is_broken(link: BrokenLink, site: Site) -> Bool {
  document = site.files.get(link.file) else return false
  match link.fault {
    :missing_asset | :missing_page =>
      is_loaded_or_linked(link, document) and not site.files.has(site.shown(link.target))
    :bad_redirect =>
      document.redirect == :to(link.target) and not site.serves(site.shown(link.target))
  }
}

spec fn is_loaded_or_linked(link: BrokenLink, document: Document) -> Bool {
  match link.fault {
    :missing_asset => document.needs.has(link.target)
    :missing_page => document.links.has(link.target)
    :bad_redirect => false
  }
}

// Returns those on `site`, and those that the build's files would have even if all of it were live,
// apart from what's skipped. A merged file is judged by the result.
pub fn find(site: Site, situation: Situation) -> List<BrokenLink> {
  claim every link: BrokenLink {
    if is_broken(link, site) { result.has(link) }
  }

  claim every link in result {
    is_broken(link, site)
      or (situation.built.has(link.file)
        and not situation.skips.covers(link.file)
        and not site.files.has(site.shown(link.target)))
  }

  Situation { built, skips, .. } = situation
  var found = Set<BrokenLink>()
  for file, document in site.files {
    invariant every link: BrokenLink {
      found.has(link) == (is_broken(link, site) and not _rest.has(link.file))
    }

    found.extend(missing_from(file, document, site, Map(), skips))
    if document.destination() is some(target) and not site.reaches_real_page(target) {
      found.put(BrokenLink { file, target, fault: :bad_redirect })
    }
  }

  for file, _ in built {
    invariant every link: BrokenLink {
      if is_broken(link, site) { found.has(link) }
    }

    invariant every link in found {
      is_broken(link, site)
        or (situation.built.has(link.file)
          and not situation.skips.covers(link.file)
          and not site.files.has(site.shown(link.target)))
    }

    if skips.covers(file) { continue }
    found.extend(missing_from(file, situation.released(file).document, site, built, skips))
  }

  found.into_list()
}

spec fn is_missing(name: Text, site: Site, built: Map<Text, Version>, skips: Skips) -> Bool {
  not site.files.has(site.shown(name))
    and every file in folders.tried_for(name) { not built.has(file) or skips.covers(file) }
}

fn exists(name: Str, site: Site, built: Map<Text, Version>, skips: Skips) -> Bool {
  claim result == not is_missing(name, site, built, skips)

  site.reaches_file(name)
    or folders.meanings(name).any(file => built.has(file) and not skips.covers(file))
}

fn missing_from(
  file: Str,
  document: Document,
  site: Site,
  built: Map<Text, Version>,
  skips: Skips,
) -> List<BrokenLink> {
  claim every link: BrokenLink {
    result.has(link)
      == (link.file == file
        and is_loaded_or_linked(link, document)
        and is_missing(link.target, site, built, skips))
  }

  var found = List<BrokenLink>()
  for target in document.needs {
    invariant every link: BrokenLink {
      found.has(link)
        == (link.file == file
          and is_loaded_or_linked(link, document)
          and is_missing(link.target, site, built, skips)
          and link.fault is :missing_asset
          and not _rest.has(link.target))
    }

    if not exists(target, site, built, skips) {
      found.push(BrokenLink { file, target, fault: :missing_asset })
    }
  }

  for target in document.links {
    invariant every link: BrokenLink {
      found.has(link)
        == (link.file == file
          and is_loaded_or_linked(link, document)
          and is_missing(link.target, site, built, skips)
          and (link.fault is :missing_asset or not _rest.has(link.target)))
    }

    if not exists(target, site, built, skips) {
      found.push(BrokenLink { file, target, fault: :missing_page })
    }
  }

  found
}
