// A cutaway of a tank. Its liquid is colored by its bath, and there's a reel for each roll.
import ../rules/baths { Bath }

const most_reels = 4

pub view TankPicture(rolls: Int, bath: Bath?, is_shaking: Bool) {
  <svg viewBox="0 0 64 84" aria-hidden="true" data-bath={bath} class.shaking={is_shaking}>
    <path class="body" d="M8 20h48v54a8 8 0 0 1-8 8H16a8 8 0 0 1-8-8z"/>
    if bath is some(liquid) {
      <rect key={liquid.name} class="liquid" x="12" y="27" width="40" height="51" rx="5"/>
    }
    <rect class="core" x="30" y="22" width="4" height="54"/>
    for reel in 0..min(rolls, most_reels) {
      <rect class="reel" x="17" y={65 - reel * 11} width="30" height="9" rx="2"/>
    }
    <path class="lid" d="M22 2h20v8h14a4 4 0 0 1 4 4v8H4v-8a4 4 0 0 1 4-4h14z"/>
  </svg>
}
