// The things that a wall has to fit: the cart, with its yak, and the door.
import ./framing { cart_height }
import ./geometry { Extent }

const wheel_radius = 42.0

// The rails stand just clear of the load.
pub view Cart(load: Extent) {
  live rail = load.width / 2 + 16

  <g aria-hidden="true">
    <ellipse class="shadow" cx="80" cy={cart_height} rx={@rail + 140} ry="9"/>
    <g transform="translate({@rail + 130} {cart_height})"><Yak/></g>
    <path class="timber" d="M{@rail} 18L{@rail + 150} 12"/>
    <path class="timber" d="M{-@rail} 14V-84M{@rail} 14V-84"/>
    <rect class="bed" x={-@rail - 14} y="7" width={2 * @rail + 28} height="22" rx="4"/>
    <path class="trim" d="M{-@rail} 18H{@rail}"/>
    <g transform="translate(0 {cart_height - wheel_radius})"><Wheel/></g>
  </g>
}

view Wheel() {
  <g class="wheel">
    for spoke in 0..5 {
      <path
        class="spoke"
        transform="rotate({spoke * 36})"
        d="M{-wheel_radius + 4} 0H{wheel_radius - 4}"
      />
    }
    <circle class="timber" r={wheel_radius - 4}/>
    <circle class="bed" r="9"/>
  </g>
}

view Yak() {
  <path class="yak-legs" d="M-42-30V-5M44-30V-5"/>
  <path class="yak-legs other-pair" d="M-24-30V-5M26-30V-5"/>
  <path class="yak" d="M-58-84q-22 8-20 52q14-8 20-30z"/>
  <path
    class="yak"
    d="M-62-70q0-26 34-28q22 0 36-8q24-14 42 8l18 18l-8 40l-6 20l-9-9l-8 11l-9-10l-10 11l-9-11l-10 11l-9-11l-10 11l-9-11l-10 10l-8-11l-9 8q-8-20-6-49z"
  />
  <path class="blanket" d="M-36-98q22 1 40-6l4 44h-44z"/>
  <path class="trim" d="M-31-67h34"/>
  <g class="yak-head">
    <path class="horn" d="M74-88q20-2 18-26q12 24-10 36z"/>
    <path class="yak" d="M52-90q24-10 36 10l12 26q2 14-14 14q-26-4-36-24z"/>
    <path class="muzzle" d="M96-62l4 8q2 14-14 14q-8-2-8-10q4-12 18-12z"/>
    <path class="horn" d="M62-82q-22-8-14-34q0 20 20 24z"/>
    <circle class="horn" cx="78" cy="-72" r="2.6"/>
  </g>
}

// The door is drawn 72 by 100, and scaled to its size.
pub view Doorway(door: Extent) {
  <g aria-hidden="true" transform="scale({door.height / 100})">
    <ellipse class="shadow" rx="70" ry="6"/>
    <rect class="door-frame" x="-36" y="-100" width="72" height="100" rx="2"/>
    <rect class="firelight" x="-29" y="-88" width="58" height="84"/>
    <path class="door-paint" d="M-28-94H28" stroke-dasharray="4 3"/>
    <g class="door-leaf">
      <rect class="door-wood" x="-29" y="-88" width="58" height="84"/>
      <path class="door-panel" d="M-23-82h46v50h-46zM-23-26h46v16h-46z"/>
      <path class="door-paint" d="M0-77l18 20-18 20-18-20zM-9-67l18 20M9-67l-18 20M-16-18h32"/>
    </g>
  </g>
}
