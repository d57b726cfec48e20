// The tests in this folder run the real main on a simulated machine. This is what they share.
import server/scenarios { CommandResult }
import ../main
import ./pads { generic, older_xbox, xbox }

pub const community = """
  # Community list

  {xbox},Pad,a:b0,b:b1,leftx:a0,
  {generic},Stick,a:b2,dpup:-a1,dpdown:+a1,

  """

pub const fixes = "{xbox},Fixed Pad,a:b3,b:b1,\n"
pub const merged = "{fixes}{generic},Stick,a:b2,dpup:-a1,dpdown:+a1,\n"
pub const last_list = "last list\n"

pub const linux_pads = """
  {older_xbox},Xbox,a:b0,back:b8,platform:Linux,
  {generic},Generic,a:b2,platform:Linux,

  """

// The machine starts with the files community, fixes and out.
pub fn with_tool(scene: fn()) {
  files: List<(Str, [u8])> = [("community", community), ("fixes", fixes), ("out", last_list)]
  scenarios.run(main.main, autostart: false, files: files, scene)
}

// A list in which every pad has the same name and bindings.
pub fn list_of(ids: [Str]) -> Text {
  ids.map(id => "{id},Pad,a:b0,b:b1,platform:Linux,\n").join("")
}

// Each of these is a command line up to its lists.
pub const all_but_build: List<Text> = ["check", "show {xbox}", "explain {xbox}", "translate {xbox}"]
pub const every_command: List<Text> = ["build", "build -o out"] + all_but_build

pub const stopped_by_one = "padlist: stopped by 1 invalid line (see --skip-invalid)\n"

pub fn refused(stderr: Str) -> CommandResult { CommandResult { exit_code: 2, stderr } }

// The warning of conditions.
pub fn replaces(place: Str, earlier: Str) -> Text {
  "{place}: replaces the entry from {earlier}, which has other conditions\n"
}
