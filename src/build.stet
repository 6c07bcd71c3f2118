// The build command, which saves a whole site.
part of main

fn build(folder: Path, plan_name: Str, data: cli.File?, out: Path) {
  site = Site.load(plan_name, read_data(data), name => read_template(folder, name))
  pages = site.render_all()
  if pages.is_empty() { return }
  io.write_stdout(publish(pages, out))
}

// How a page compares with the file at its path.
table Status | verb: Str {
  new        | "wrote"
  changed    | "wrote"
  same       | "same"
}

// Saves the pages that need it, and returns a line for each page.
fn publish(pages: [BuiltPage], out: Path) -> Text {
  root = io.Folder.open_or_create(out)
  statuses = pages.map(page => status_of(page, root))
  var report = ""
  file_changes.save_many((edit batch) => {
    for index, page in pages {
      if statuses[index] is not :same { stage(edit batch, page, root) }
      report.add("{statuses[index].verb} {page.path.text}\n")
    }
  })

  report
}

fn status_of(page: BuiltPage, root: io.Folder) -> Status {
  name = file_name(page.path)
  found = root.stat(name) else return :new
  if found.size == page.bytes.size and root.read(name) == page.bytes { :same } else { :changed }
}

fn stage(edit batch: file_changes.SaveBatch, page: BuiltPage, root: io.Folder) {
  name = file_name(page.path)

  // Syncing each folder would be slow. If a power cut loses one, the next build makes it again.
  if name.cut_last('/') is (folder, some(_)) { root.make_folders(folder, durable: false) }
  options = file_changes.SaveOptions { mode: 0o666 }
  root.with_parent(
    name,
    (parent, last) => batch.stage(parent, last, options, add => add(page.bytes)),
  )
}
