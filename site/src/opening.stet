// Puts a firm's own visits in place of the invented ones, and back.
import ./dashboard
import ./file/intake
import ./file/refusal { Refusal }
import ./records { OpenFile }
import ./views/history

pub data Refused { name: Text, refusal: Refusal }

// The last file that was chosen, if it was refused.
pub var refused: Refused? = none

pub action open(file: File) {
  restart if running

  name = Files.name(file)
  @refused = none
  text = await Files.read_text(file)
  _ = accept(name, text) catch refusal { @refused = Refused { name, refusal } }
}

fn accept(name: Str, text: Text?) {
  claim if fails { start_over never called }

  found = intake.read(text else fail Refusal.not_text)
  start_over(OpenFile { name, intake: found })
}

pub fn go_back() {
  open.stop()
  dismiss()
  start_over(none)
}

pub fn dismiss() { @refused = none }

// Whatever was chosen or open belongs to the visits that are going.
fn start_over(take file: OpenFile?) {
  dashboard.show_all_jobs()
  dashboard.close_profile()
  history.close()
  records.show(file)
}
