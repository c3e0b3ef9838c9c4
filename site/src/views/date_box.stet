// The date from which jobs are counted, and the box that holds it.
import time

// It's none while the box is empty or only half filled in, which means all the records.
pub var date: time.Date? = none

pub fn clear() { @date = none }

// Without `max`, the browser would take a year of six digits.
pub view DateBox() {
  <label>"Count jobs from"<input type="date" max="9999-12-31" value={edit @date}/></label>
}
