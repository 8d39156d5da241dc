import icons { Icon }
import router
import widgets/dialog
import widgets/toasts
import widgets/tooltips
import ./archive
import ./saved
import ./views/bench { GlovePicture }
import ./views/keys
import ./views/observe { ObserveScreen }
import ./views/report { ReportScreen }
import ./views/report_list { ReportListScreen }
import ./views/rules_screen { RulesScreen }
import ./waiting

// Nothing removes an observation without a yes to deleting that very one.
claim before archive.remove(id) {
  dialog.confirm returned true
    and any report_list.confirm_deleting(row) returned true { row.id == id }
}

// Nor does anything replace all of a site's rules without asking.
claim before saved.replace_rules(_) { dialog.confirm returned true }

type Screen = observe | reports | rules

// The screen is in the query and not the path, so that any static host can serve the page.
view Page(screen: Screen = :observe, report: Text = "") at "/" {
  task stop_waiting_on_leaving {
    restart on screen

    waiting.stop()
  }

  <div
    class="shell"
    on.keydown={keys.press(event, is_on_pad: screen == :observe and not saved.is_loading)}
    on.beforeinput={keys.stop_undo_elsewhere(event)}
  >
    <header>
      <a class="brand" href="/">
        <span class="logo"><GlovePicture hand={:right}/></span>"Glove Touch Observer"
      </a>
      <nav>
        <a href="/" aria-current={if screen == :observe { "page" }}>
          <Icon name={icons.hand}/>"Observe"
        </a>
        <a href="/?screen=reports" aria-current={if screen == :reports { "page" }}>
          <Icon name={icons.clipboard_list}/>"Reports"
        </a>
        <a href="/?screen=rules" aria-current={if screen == :rules { "page" }}>
          <Icon name={icons.sliders_horizontal}/>"Site rules"
        </a>
      </nav>
    </header>
    // A tap before the observations have been read would begin a second one.
    if not saved.is_loading {
      match screen {
        :observe => <ObserveScreen/>
        :reports if report.is_empty() => <ReportListScreen/>
        :reports => <ReportScreen key={report} id={report}/>
        :rules => <RulesScreen/>
      }
    }
    <dialog.ConfirmDialog/>
    <toasts.ToastList/>
    <tooltips.Tooltips/>
  </div>
}

// Any other address, such as /index.html, leads to the pad.
view Elsewhere() at else {
  task go_to_pad { router.replace("/") }

  <a href="/">"Go to the pad"</a>
}
