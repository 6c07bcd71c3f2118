// The build command, which saves a whole site.
part of main

fn build(folder: Path, plan_name: Str, data: cli.File?, out: Path) {
  site = Site.load(plan_name, read_data(data), name => read_template(folder, name))
  pages = site.render_all()
  if pages.is_empty() { return }
  io.write_stdout(publish(pages, out, input_ids(folder, site.sources(), data)))
}

// What tells one file from another, whatever it's called.
data FileId { device: Int, inode: Int }

fn FileId.new(stat: io.Stat) -> FileId { FileId { device: stat.device, inode: stat.inode } }

fn input_ids(folder: Path, sources: [Text], data: cli.File?) -> Set<FileId> {
  var stats = sources.filter_map(name => io.stat(try folder.inside(name)))
  if data is some(file) and io.stat(file.path()) is some(stat) { stats.push(stat) }
  Set.of(stats.map(stat => FileId(stat)))
}

// How a page compares with the file at its path.
table Status | verb: Str {
  new        | "wrote"
  changed    | "wrote"
  same       | "same"
}

// Saves the pages that need it, and returns a line for each page.
fn publish(pages: [BuiltPage], out: Path, inputs: Set<FileId>) -> Text {
  // If this makes the folder, it's empty, so nothing can be in a page's way.
  root = io.Folder.open_or_create(out)
  _lock = some(root.lock()) catch io.Error { reason: :unsupported, .. } { none }
  var taken = Map<FileId, Text>()
  statuses = pages.map(page => status_of(page, root, inputs, edit taken))
  var report = ""
  file_changes.save_many((edit batch) => {
    for index, page in pages {
      status = statuses[index]
      if status is not :same { stage(edit batch, page, status, root) }
      report.add("{status.verb} {page.path.text}\n")
    }
  })

  sync_folders(pages, root)
  report
}

// Makes every page's name survive a power cut, even one saved by a build that was then cut short.
fn sync_folders(pages: [BuiltPage], root: io.Folder) {
  var folders = Set<Text>()
  folders.add("")
  for page in pages {
    name = file_name(page.path)
    for folder in folders_above(name) { folders.add(folder) }
  }

  root.sync_all(folders.keys())
}

// For a/b/c, these are a and a/b.
fn folders_above(name: Str) -> List<Str> {
  var folders = List<Str>()
  for at, byte in name.bytes {
    if byte == '/' { folders.push(name[..at]) }
  }

  folders
}

// Fails if the page can't go at its path. `taken` has the files of the pages before it.
fn status_of(
  page: BuiltPage,
  root: io.Folder,
  inputs: Set<FileId>,
  edit taken: Map<FileId, Text>,
) -> Status {
  name = file_name(page.path)
  found = existing_file(root, name) else return :new
  if inputs.has(FileId(found)) { fail replaces_input(root.name_of(name)) }

  // Some disks take two names, such as É and é, for one. Hard links differ, since a save parts
  // them.
  if taken.get(FileId(found)) is some(other) and file_details.metadata_in(root, name)?.links == 1 {
    fail Failure {
      exit: :lost_output,
      message: "{root.name_of(name)}: on this disk, it's also {other}",
    }
  }

  taken[FileId(found)] = root.name_of(name)
  if found.size == page.bytes.size and root.read(name) == page.bytes { :same } else { :changed }
}

// Fails if there's anything but folders on the way to the name, or anything but a file at it.
fn existing_file(root: io.Folder, name: Str) -> io.Stat? {
  for folder in folders_above(name) { _ = try existing(root, folder, :folder) }
  existing(root, name, :file)
}

fn existing(root: io.Folder, name: Str, wanted: system.FileKind) -> io.Stat? {
  found = try root.stat(name)
  if found.kind != wanted { fail root.error(name, obstacle(found.kind, wanted)) }
  found
}

table obstacle(found: system.FileKind, wanted: system.FileKind) -> system.FsError {
  :link   | _       => :link
  _       | :folder => :not_folder
  :folder | _       => :is_folder
  _       | _       => :not_file
}

fn stage(edit batch: file_changes.SaveBatch, page: BuiltPage, status: Status, root: io.Folder) {
  name = file_name(page.path)
  if name.cut_last('/') is (folder, some(_)) { root.make_folders(folder, durable: false) }

  // If a new page's name is taken by the time it's saved, that may be by another page.
  overwrite: system.Overwrite = if status is :new { :nothing } else { :writable }
  options = file_changes.SaveOptions { mode: 0o666, overwrite }
  root.with_parent(
    name,
    (parent, last) => batch.stage(parent, last, options, add => add(page.bytes)),
  )
}
