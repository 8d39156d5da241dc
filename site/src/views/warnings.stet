// What any screen says when something that's saved can't be read.
import ../saved

pub view UnavailableReports() {
  if saved.are_reports_unavailable {
    <p class="alert warning" role="alert">
      "Your saved reports can't be read just now. Try reloading."
    </p>
  }
}

pub view UnreadableRules() {
  if saved.are_rules_unreadable {
    <p class="alert warning">
      "The site's saved rules couldn't be read, so the example rules stand in for them. Load or enter yours again."
    </p>
  }
}
