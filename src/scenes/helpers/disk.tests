// Reads the workspace's files, and changes them as a crash, a backup or a person might.
import file_details
import io
import server/scenarios { main_host }

pub const fees_approvals = "guide/approvals/section-fees.json"

pub const removals_file = "guide/removals.json"

// Returns what a reader who comes in by the link would find, which is nothing if there's no link.
pub fn live_files() -> Map<Text, Text> { files_in("guide/live/") }

pub fn files_in(folder: Path) -> Map<Text, Text> {
  main_host().run_function(() => {
    if not io.exists(folder) { return Map<Text, Text>() }
    files = io.walk(folder, _ => true).filter(item => item.stat.kind is :file)
    Map.of(files, item => (item.name, io.read_text(item.path)))
  })
}

// Unlike `live_files`, this has folders and links too.
pub fn live_names() -> Text {
  main_host().run_function(() => io.walk("guide/live/", _ => true).map(item => item.name).join(" "))
}

// Returns 0 if nothing is live.
pub fn live_number() -> Int {
  main_host().run_function(() => {
    folder = io.Folder.open_to_read("guide")
    if folder.stat("live") is none { return 0 }
    target = file_details.link_target_in(folder, "live").utf8_lossy()
    target.trim_prefix("editions/").to_int() else panic("`live` leads to an edition")
  })
}

pub fn names_in(folder: Path) -> Text {
  main_host().run_function(() => io.list_names(folder).join(" "))
}

pub type Stray = file | folder | link_to_folder | broken_link | pipe

pub fn plant(stray: Stray, path: Str) {
  main_host().run_function(() => {
    folder = io.Folder.open_to_edit("guide")
    folder.remove_tree(path)
    match stray {
      :file => folder.save(path, "Stray")
      :folder => folder.make_folders(path)
      :link_to_folder => file_details.make_symlink_below(folder, path, ".")
      :broken_link => file_details.make_symlink_below(folder, path, "nowhere")
      :pipe => {
        file_details.make_pipe("guide/pipe", 0o644)
        folder.rename("pipe", path)
      }
    }
  })
}

// Writes a file as a text editor or cp would, with its name durable but not yet its contents.
pub fn write_unsynced(path: Str, text: Str) {
  main_host().run_function(() => {
    folder = io.Folder.open_to_edit("guide")
    folder.remove(path)
    folder.open_to_write(path).add(text)
  })
}

// Puts the disk back as it was after one of the last publish's first three steps. `earlier` is the
// edition that was live before it, or 0 if none was.
pub fn rewind_to_step(step: Int, earlier: Int = 1) {
  latest = live_number()
  main_host().run_function(() => {
    folder = io.Folder.open_to_edit("guide")
    folder.rename("live", "next")
    if earlier > 0 {
      file_details.make_symlink_below(folder, "live", "editions/{earlier}")
    }

    if step < 3 { folder.rename("editions/{latest}", "editions/staging") }
    if step < 2 { folder.remove("next") }
  })
}

// Puts the link `next` back, as restoring missing files from a backup may.
pub fn restore_next(target: Str) {
  main_host().run_function(() => {
    folder = io.Folder.open_to_edit("guide")
    file_details.make_symlink_below(folder, "next", target)
    folder.sync()
  })
}
