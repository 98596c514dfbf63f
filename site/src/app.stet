// A board that carries several film tanks through their baths, with one pair of hands.
import widgets/dialog
import widgets/menus
import widgets/toasts
import widgets/tooltips
import ./clock { EachSecond, Ticker }
import ./keys
import ./pouring
import ./rules/board { Board }
import ./views/board_menu { BoardMenu }
import ./views/cue { Cue }
import ./views/shelf { Shelf }
import ./views/tanks { Tanks }
import ./views/timeline { Timeline }
import ./views/top_bar { SampleNotice, TopBar }

with Ticker = EachSecond {}

// Every pour, and every minute more, is recorded by the one function that reads the clock for it.
claim never uses Board.pour except [pouring.record]
claim never uses Board.add_minute except [pouring.add_minute]

// Any other menu would keep a pour's key to itself.
claim never uses menus.Menu except [BoardMenu]

view Page() {
  <div class="darkroom dark" on.keydown={_ = keys.hear(event)}>
    <TopBar/>
    <main>
      <SampleNotice/>
      <Cue/>
      <Timeline/>
      <Tanks/>
      <Shelf/>
    </main>
    <dialog.ConfirmDialog/>
    <toasts.ToastList/>
    <tooltips.Tooltips/>
  </div>
}
