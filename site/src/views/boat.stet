// A dragon boat seen from above, with its bow at the top. The caller draws what's in each seat.
import ../rules/lineup { Seat, row_count }

pub view Boat(label: Str, seat: view(Seat)) {
  <div class="boat" role="group" aria-label={label}>
    <DragonHead/>
    <div class="hull">
      for row in 0..row_count {
        <div class="thwart">
          seat(Seat(2 * row))
          <span class="row-number" aria-hidden="true">"{row + 1}"</span>
          seat(Seat(2 * row + 1))
        </div>
      }
    </div>
    <DragonTail/>
  </div>
}

view DragonHead() {
  <svg class="prow" viewBox="-116 0 232 176" aria-hidden="true">
    <path class="wake" d="M-26 78C-72 92-104 120-116 150M26 78C72 92 104 120 116 150"/>
    <path class="planks" d="M-113 177C-112 134-62 108-17 80H17C62 108 112 134 113 177"/>
    <path class="deck" d="M-98 177C-94 144-50 122 0 98C50 122 94 144 98 177Z"/>
    <circle class="red edged" cy="148" r="20"/>
    <circle class="ivory" cy="148" r="14"/>
    <circle class="red" cy="148" r="4"/>
    <path class="green edged" d="M-15 62H15L17 100L0 118L-17 100Z"/>
    <path class="line" d="M-12 88q6 8 12 0q6 8 12 0M-6 99q6 8 12 0"/>
    <HalfOfFace/>
    <g transform="scale(-1 1)"><HalfOfFace/></g>
    <path class="gold" d="M0 34l5 11l-5 11l-5-11ZM0 58l4 8l-4 8l-4-8Z"/>
  </svg>
}

view HalfOfFace() {
  <path class="line" d="M12 20C32 26 34 6 48 9C60 12 56 28 47 24"/>
  <path class="red" d="M16 38L40 42L31 50L47 58L33 62L43 76L24 73L25 88L0 76Z"/>
  <path class="red" d="M-0.5 1L5 0L3 14H-0.5Z"/>
  <path class="green" d="M-0.5 10C8 8 18 12 16 23C13 31 14 34 21 40C30 52 24 72-0.5 82Z"/>
  <path class="gold" d="M9 62C14 76 24 90 38 99C33 92 30 88 28 83L39 82L25 77C21 71 19 66 17 59Z"/>
  <circle class="ink" cx="8" cy="17" r="2.3"/>
  <circle class="ivory edged" cx="14" cy="46" r="6.5"/>
  <circle class="ink" cx="14" cy="44.5" r="3"/>
}

view DragonTail() {
  <svg class="stern" viewBox="-116 0 232 112" aria-hidden="true">
    <path class="wake" d="M-62 50C-68 70-80 86-96 100M62 50C68 70 80 86 96 100"/>
    <path
      class="red"
      d="M0 56C-14 70-30 76-34 98C-24 92-18 92-13 86C-12 98-6 104 0 112C6 104 12 98 13 86C18 92 24 92 34 98C30 76 14 70 0 56Z"
    />
    <path class="planks" d="M-113-1C-112 28-58 46-12 62H12C58 46 112 28 113-1"/>
    <path class="deck" d="M-98-1C-94 18-48 34 0 48C48 34 94 18 98-1Z"/>
    <path class="green edged" d="M0 34L12 48C12 68 7 84 0 96C-7 84-12 68-12 48Z"/>
    <path class="line" d="M-10 52q5 7 10 0q5 7 10 0M-5 64q5 7 10 0"/>
  </svg>
}
