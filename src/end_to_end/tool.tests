// The tests in this folder run the real main on a simulated machine. This sets that machine up, and
// gives the tests their input.
import file_details
import io
import server/scenarios { run_command, write_file }
import ../main
import ../textbook { Mix }

pub const header = "name,retention,width,tailing,amount\n"
pub const mix = "{header}trailing,52,1,6,30\nfirst,20,1,2,100\nsecond,24,1.5,0,40\n"

pub fn with_tool(scene: fn()) {
  scenarios.run(main.main, autostart: false, files: [("mix.csv", mix.bytes)], scene)
}

// Makes a test run both with and without the option. Add it to the end of a command.
pub fn each_plot_flag() -> Str { each("", " --no-plot") }

// Writes found.csv, with these rows of an apex time and an area.
pub fn write_found(rows: Str = "") { write_file("found.csv", "apex_time,area\n{rows}") }

pub fn link_in_bed(name: Str, target: Str) {
  file_details.make_symlink_below(io.Folder.open_or_create("bed"), name, target)
}

type Length = Int where 1 <= it <= 40
type Rate = Int where 1 <= it <= 5

pub data Setup { mix: Mix, length: Length, rate: Rate, drift: u8, seed: u64 }

// Writes the files in bed/.
pub fn Setup.run(self, flags: Str = "") {
  write_file("listed.csv", textbook.to_csv(@mix))
  options = "--length {@length} --rate {@rate} --drift {@drift} --seed {@seed}"
  expect run_command("listed.csv -o bed {options}{flags}").exit_code == 0
}
