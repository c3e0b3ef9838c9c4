// The box for the date from which jobs are counted.
import ../dashboard { FromDateField }

// Without `max`, the browser would take a year of six digits.
pub view DateBox() {
  <label>"Count jobs from"<FromDateField class="date" max="9999-12-31"/></label>
}
