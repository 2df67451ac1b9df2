import widgets/dialog
import widgets/toasts
import widgets/tooltips
import ./attention
import ./hint { Hint }
import ./keeping
import ./logbook { Logbook }
import ./scene { Scene }
import ./toolbar { Toolbar }
import ./visit

// No seabed is replaced unless the visitor has confirmed it, or another window has saved one.
claim before visit.clear_seabed() { dialog.confirm returned true }
claim never uses visit.show except [visit.clear_seabed, keeping.follow_other_tab]

view Page() {
  <main
    class="dark"
    on.pointermove={if not attention.is_resting(event) { attention.turn_to_pointer(event) }}
    on.keydown={if attention.is_for_page(event) { attention.turn_to_keys() }}
  >
    <div class="dive">
      <div class="porthole">
        <Masthead/>
        <Scene/>
        <Hint/>
      </div>
      <Toolbar/>
    </div>
    <Logbook/>
    <dialog.ConfirmDialog/>
    <toasts.ToastList/>
    <tooltips.Tooltips/>
  </main>
}

view Masthead() {
  live polyps = visit.sea.reef.coral.polyps.size
  live stars = visit.sea.reef.stars.size

  <header class="masthead">
    <div>
      <h1>"Catching the Marine Snow"</h1>
      <p>"Deep-sea coral branches wherever it catches the falling food."</p>
      <p class="swipe">"Scroll sideways to see the whole seabed."</p>
    </div>
    <div class="clock">
      <p class="year">"Year {visit.year}"</p>
      <p class="polyps">{@polyps.with_noun("polyp", "polyps")}</p>
      if @stars > 0 {
        <p class="stars">{@stars.with_noun("brittle star", "brittle stars")}</p>
      }
    </div>
  </header>
}
