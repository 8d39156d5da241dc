import ./saved
import ./views/bench { GlovePicture }
import ./views/observe { ObserveScreen }

view Page() {
  <div class="shell">
    <header>
      <a class="brand" href="/">
        <span class="logo"><GlovePicture hand={:right}/></span>"Glove Touch Observer"
      </a>
    </header>
    // A tap before the observations have been read would begin a second one.
    if not saved.is_loading { <ObserveScreen/> }
  </div>
}
