// A board that carries several film tanks through their baths, with one pair of hands.
import widgets/tooltips
import ./views/tanks { Tanks }
import ./views/top_bar { TopBar }

view Page() {
  <div class="darkroom dark">
    <TopBar/>
    <main>
      <Tanks/>
    </main>
    <tooltips.Tooltips/>
  </div>
}
