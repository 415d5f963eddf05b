// The tests of the whole command run the real main on a simulated machine. This file has their
// shared helpers, and the runs against a slow model. The rest are in command/, by subject.
import json
import server/scenarios { main_host, run_command }
import ./model { Posted, Sample, check_against_model, check_mbox_against_model }

pub const mail = [
  `{"id":"a","size":100,"read":true,"labels":["Work","Tax 2026"]}`,
  `{"id":"b","size":20,"read":false,"labels":["Work","Sent","Starred"],"in_reply_to":"a"}`,
  `{"id":"c","size":30,"read":true,"labels":["Work","Trash"],"in_reply_to":"b"}`,
].join("\n")

// Runs a scene on a machine that has the command and these files.
pub fn with_files(files: [(Str, [u8])], scene: fn()) {
  scenarios.run(main, autostart: false, files: files, scene)
}

pub fn with_tool(scene: fn()) { with_files([("mail", mail)], scene) }

// Returns an export of 10-byte messages that have these labels, separated by commas.
pub fn export_of(labels: [Str]) -> Text {
  List
    .filled_by(labels.size, at => {
      names = json.encode(labels[at].split(',').map(name => "{name}"))
      `{"id":"` + "m{at}" + `","size":10,"read":true,"labels":` + names + "}\n"
    })
    .join("")
}

// Returns a label's row in the report, without its padding.
pub fn row_of(title: Str, options: Str) -> Text? {
  printed = run_command("mail --budget 1kB {options}").stdout
  row = try printed.lines().first_where(line => line.starts_with("{title}  "))
  row.words().list().join(" ")
}

// Returns every file on the disk, even in hidden folders.
pub fn all_files() -> Map<Text, List<u8>> { main_host().edit_disk(disk => copy disk.files) }

pub fn has_folder(path: Str) -> Bool { main_host().edit_disk(disk => disk.is_folder(path)) }

// Returns the files below a folder, by their paths inside it.
pub fn files_in(folder: Str) -> Map<Text, List<u8>> {
  inside = all_files().filter((path, _) => path.starts_with("{folder}/"))
  Map.of_pairs(inside.map((path, bytes) => ("{path[folder.size..]}", copy bytes)))
}

test "the manifest and the report match a slow model" (
  samples: List<Sample>,
  options: model.Options,
) with scenarios {
  with_tool(() => check_against_model(samples, options))
}

test "an mbox's Maildir, manifest and report match a slow model" (
  first: Posted,
  others: List<Posted>,
  options: model.Options,
) with scenarios {
  with_tool(() => check_mbox_against_model([first] + others, options))
}
