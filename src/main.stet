// The command line. README.md describes the commands and the office's files.
import cli
import io
import system
import time { Date }
import zone
import ./preview
import ./review { Review }
import ./storage { Storage }

// Works out which case folders are due for destruction or permanent transfer.
type Command =
  | preview(office: cli.File, Forecast)  // list what to keep, transfer or destroy

data Forecast {
  on: Date?,  // decide as on this day, and not today
}

Command is cli.Cli
Forecast is cli.Cli { on as "--on DATE" }

// The date where the office is, since a period ends at its midnight.
fn today() -> Date { zone.local(system.time_zone()).to_local(Clock.now()).date }

fn run(command: Command) -> u8 {
  match command {
    :preview(office, forecast) => {
      storage = Storage.open_to_read(office.path())
      review = Review(storage.read_office(), forecast.on else today())
      io.write_stdout(preview.table_of(review))
      0
    }
  }
}

fn main() -> u8 {
  command = cli.read<Command>("disposal") catch e { return cli.report(e) }
  run(command) catch e { io.report(2, "disposal: {system.unquoted_line("{e}")}") }
}
