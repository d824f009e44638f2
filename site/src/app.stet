// The page's frame.
import icons { Icon }
import ./views/next_swap { NextSwap }

view Page() {
  <div class="shell">
    <header>
      <a class="brand" href="?">
        <span class="seal" aria-hidden="true"><Icon name={icons.drum}/></span>
        "Dragon Boat Trial Book"
      </a>
    </header>
    <main class="flow"><NextSwap/></main>
  </div>
}
